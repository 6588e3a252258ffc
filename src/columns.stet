// Lines up a table's cells. `unicode.format_table` promises nothing that a proof can use, and can't
// line up decimal points.
import printf { replace_control_chars }
import unicode

// With `point`, the heading is on the right, and the numbers below it have their points in line.
pub type Alignment = left | point

// Whether the line is just these cells, in order, each after two or more spaces.
pub spec fn is_row(line: [u8], cells: [Text]) -> Bool {
  decreases cells.size

  last = cells.last() else return line.size == 0
  any start in 0..line.size {
    gap = line.size - start - last.size
    gap >= 2
      and line[start..] == repeated_byte(' ', gap) + last.bytes
      and is_row(line[..start], cells[..cells.size - 1])
  }
}

// A cell's width on the screen, and how much of that is its decimal point and the digits after it.
data Extent { width: Int = 0, fraction: Int = 0 }

fn extent_of(cell: Str, alignment: Alignment) -> Extent {
  fraction = if alignment is :point { cell.size - cell.bytes.find_or_end('.') } else { 0 }
  Extent { width: unicode.display_width(replace_control_chars(cell)), fraction }
}

// How many spaces go before each cell, beyond the two that always do. It only affects the look.
fn paddings(rows: [List<Text>], alignments: [Alignment]) -> List<List<Size>> {
  claim result.size == rows.size

  var found = List.filled(rows.size, List<Size>()), owed = List.filled(rows.size, 0)
  for column, alignment in alignments {
    extents = List.filled_by(rows.size, row => {
      extent_of(rows[row].get(column) else "", if row == 0 { :left } else { alignment })
    })

    fraction = extents.map(extent => extent.fraction).max() else 0
    widths = List.filled_by(rows.size, row => {
      extents[row].width + if row == 0 { 0 } else { fraction - extents[row].fraction }
    })

    widest = widths.max() else 0
    for row, extent in extents {
      indent = if alignment is :point { widest - widths[row] } else { 0 }
      found[row].push(owed[row] + indent)
      owed[row] = widest - indent - extent.width
    }
  }

  found
}

fn row_text(cells: [Text], padding: [Size]) -> Text {
  claim is_row(result, cells)

  var line = ""
  for at, cell in cells {
    invariant is_row(line, cells[..at])

    spec before = line
    line.add(" ".repeat(2 + padding[at]))
    line.add(cell)
    prove line.bytes[..before.size] == before.bytes
  }

  line
}

// Returns an indented line for each row. The first row is the headings, and a row may stop short.
pub fn lay_out(rows: [List<Text>], alignments: [Alignment]) -> List<Text> {
  claim result.size == rows.size and every at, cells in rows { is_row(result[at], cells) }

  padding = paddings(rows, alignments)
  var lines = List<Text>()
  for at, cells in rows { lines.push(row_text(cells, padding[at])) }
  lines
}
