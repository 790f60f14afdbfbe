@import "stet/look";
@import "./styles/frame.css";
@import "./styles/diagram.css";

@palette { color: #c2570c; gray: cool; buttons: ink }
