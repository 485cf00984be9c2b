// Reads back what was drawn, a character at a time. All of the game's characters are one cell wide.
import extra/tui { Frame, Style }

data Cell { glyph: Char, style: Style }
pub type Cells { rows: List<List<Cell>> }

pub fn Cells.new(frame: Frame) -> Cells {
  var rows = List<List<Cell>>()
  for runs in frame.runs() {
    var row = List<Cell>()
    for run in runs {
      for glyph in run.text.chars { row.push(Cell { glyph, style: run.style }) }
    }

    row.grow_to(frame.columns, Cell { glyph: ' ', style: Style {} })
    rows.push(row)
  }

  Cells { rows }
}

pub fn Cells.text(self, column: Int, row: Int, width: Int) -> Text {
  var text = ""
  for cell in @rows[row][column..column + width] { text.push_char(cell.glyph) }
  text
}

pub fn Cells.style(self, column: Int, row: Int) -> Style { @rows[row][column].style }
