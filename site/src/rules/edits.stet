// The fewest bytes that must be added, dropped or changed to turn one output into another.

// One place in two outputs that are lined up. A byte that is added or dropped faces a gap.
pub data Column { output: u8?, wanted: u8? }

pub fn Column.is_edit(self) -> Bool { @output != @wanted }

pub fn count(output: [u8], wanted: [u8]) -> Int {
  var row = last_row(wanted)
  for from in reverse 0..output.size { row = row_above(row, output[from], wanted) }

  row[0]
}

// Lines the two up with the fewest edits. Where there is a choice, a gap comes as late as it can.
pub fn line_up(output: [u8], wanted: [u8]) -> List<Column> {
  rows = all_rows(output, wanted)
  var columns = List<Column>(), i = 0, j = 0
  while i < output.size or j < wanted.size {
    (ours, hers) = (output.get(i), wanted.get(j))
    if ours is some(a) and hers is some(b) and rows[i][j] == rows[i + 1][j + 1] + cost(a, b) {
      columns.push(Column { output: a, wanted: b })
      (i, j) = (i + 1, j + 1)
    } else if ours is not none and rows[i][j] == rows[i + 1][j] + 1 {
      columns.push(Column { output: ours, wanted: none })
      i += 1
    } else {
      columns.push(Column { output: none, wanted: hers })
      j += 1
    }
  }

  columns
}

fn cost(a: u8, b: u8) -> Int {
  if a == b { 0 } else { 1 }
}

// Row i has at j the fewest edits that turn `output[i..]` into `wanted[j..]`.
fn all_rows(output: [u8], wanted: [u8]) -> List<List<Int>> {
  var rows = List.filled(output.size + 1, last_row(wanted))
  for from in reverse 0..output.size {
    rows[from] = row_above(rows[from + 1], output[from], wanted)
  }

  rows
}

// With no output left, all that is still wanted has to be added.
fn last_row(wanted: [u8]) -> List<Int> { List.filled_by(wanted.size + 1, j => wanted.size - j) }

fn row_above(below: [Int], byte: u8, wanted: [u8]) -> List<Int> {
  var row = List.filled(wanted.size + 1, below[wanted.size] + 1)
  for j in reverse 0..wanted.size {
    row[j] = min(below[j + 1] + cost(byte, wanted[j]), min(below[j], row[j + 1]) + 1)
  }

  row
}
