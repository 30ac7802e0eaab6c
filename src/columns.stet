// Lines up the rows of a trail, whose text is all ASCII.

// `width` is the room that the cell asks of its column. If its text is longer, that moves the rest
// of its own row, and no other.
pub data Cell { text: Text, width: Size }

pub fn Cell.new(take text: Text) -> Cell { Cell { width: text.size, text } }

pub type Row = List<Cell>

const gap = 2

// Returns a line for each row. A row may leave out its last cells.
pub fn lined_up(rows: [Row]) -> List<Text> {
  var widths = List<Size>()
  for row in rows {
    if widths.size < row.size { widths.grow_to(row.size, 0) }
    for at, cell in row { widths[at] = max(widths[at], cell.width) }
  }

  rows.map(row => padded(row, widths))
}

fn padded(row: Row, widths: [Size]) -> Text {
  var line = ""
  for at, cell in row {
    line.add(cell.text)
    for _ in cell.width..widths[at] + gap { line.push(' ') }
  }

  line.trim_end()
}
