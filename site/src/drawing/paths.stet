// Turns cells into SVG.
import ./router { Cell }

// The width of a cell, in the diagram's pixels.
pub const pitch = 20

pub fn position(cell: Cell) -> Text { "{cell.x * pitch} {cell.y * pitch}" }

pub fn through(cells: [Cell]) -> Text { "M{cells.map(position).join("L")}" }
