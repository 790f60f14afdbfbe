@import "stet/look";
@import "./styles/frame.css";
@import "./styles/diagram.css";
@import "./styles/tables.css";
@import "./styles/drawing.css";
@import "./styles/gearsets.css";
@import "./styles/road_test.css";

@palette { color: #c2570c; gray: cool; buttons: ink }
