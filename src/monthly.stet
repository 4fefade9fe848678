// Draws a table that has a column for each month.
import markup
import time
import vectors { vec2 }
import ./sun { month_title }
import ./svg { Block, Font, Pen, ink, stone }

// Returns a row that starts with its title.
pub fn row(title: Str, cell: fn(time.Month) -> Text) -> List<Text> {
  var cells: List<Text> = [title]
  for month in 1..=12 { cells.push(cell(month)) }
  cells
}

pub fn heading(title: Str) -> List<Text> { row(title, month => month_title(month)) }

// The first row is the heading.
pub fn draw(class: Str, rows: [List<Text>], unit: F64) -> Block {
  cell = vec2(13.0 * unit, 6.0 * unit)
  (width, height) = (F64(rows[0].size) * cell.x, F64(rows.size) * cell.y)
  pen = Pen { color: ink, width: 0.15 * unit }
  font = Font { size: 3.6 * unit, anchor: :middle }

  var parts: List<Html> = [
    svg.rectangle(width, height, stone, pen),
    svg.line([vec2(0.0, cell.y), vec2(width, cell.y)], pen),
    svg.line([vec2(cell.x, 0.0), vec2(cell.x, height)], pen),
  ]
  for down, row in rows {
    for across, words in row {
      parts.push(svg.text(words, cell.times(vec2(F64(across) + 0.5, F64(down) + 0.5)), font))
    }
  }

  Block { width, height, drawing: svg.group(class, parts) }
}
