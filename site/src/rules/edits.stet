// The fewest bytes that must be added, dropped or changed to turn one output into another.

part proofs/edits

// One place in two outputs that are lined up. A byte that is added or dropped faces a gap.
pub data Column { output: u8?, wanted: u8? }

pub fn Column.is_edit(self) -> Bool { @output != @wanted }

// Any way to turn the one into the other can be written as columns whose rows spell the two.
pub spec fn lines_up(columns: [Column], output: [u8], wanted: [u8]) -> Bool {
  columns.filter_map(column => column.output) == output
    and columns.filter_map(column => column.wanted) == wanted
}

pub spec fn edits_in(columns: [Column]) -> Int {
  columns.count(column => column.output != column.wanted)
}

// The fewest edits that turn `output[i..]` into `wanted[j..]`. No way takes fewer, by
// `no_way_is_shorter`, and `line_up` finds one that takes just that many.
pub spec fn fewest(output: [u8], wanted: [u8], i: Int, j: Int) -> Int {
  require 0 <= i <= output.size and 0 <= j <= wanted.size
  claim result >= 0
  decreases output.size - i + wanted.size - j

  if i == output.size { return wanted.size - j }
  if j == wanted.size { return output.size - i }
  paired = fewest(output, wanted, i + 1, j + 1) + if output[i] == wanted[j] { 0 } else { 1 }
  min(paired, min(fewest(output, wanted, i + 1, j), fewest(output, wanted, i, j + 1)) + 1)
}

pub proof fn no_way_is_shorter(columns: [Column], output: [u8], wanted: [u8]) {
  require lines_up(columns, output, wanted)
  claim edits_in(columns) >= fewest(output, wanted, 0, 0)

  no_start_is_shorter(columns, output, wanted, output.size, wanted.size)
}

pub fn count(output: [u8], wanted: [u8]) -> Int {
  claim result == fewest(output, wanted, 0, 0)
  claim (result == 0) == (output == wanted) by { none_only_if_equal(output, wanted, 0, 0) }

  var row = last_row(wanted)
  for from in reverse 0..output.size {
    // Only the latest row is kept, since a count doesn't have to retrace its steps.
    invariant is_row(row, output, wanted, from)

    row = row_above(row, output, wanted, from)
  }

  row[0]
}

// Lines the two up with the fewest edits. Where there is a choice, a gap comes as late as it can.
pub fn line_up(output: [u8], wanted: [u8]) -> List<Column> {
  claim lines_up(result, output, wanted) and edits_in(result) == fewest(output, wanted, 0, 0)

  rows = all_rows(output, wanted)
  var columns = List<Column>(), i = 0, j = 0
  while i < output.size or j < wanted.size {
    invariant 0 <= i <= output.size and 0 <= j <= wanted.size
    invariant lines_up(columns, output[..i], wanted[..j])
    invariant edits_in(columns) + fewest(output, wanted, i, j) == fewest(output, wanted, 0, 0)

    (ours, hers) = (output.get(i), wanted.get(j))
    if ours is some(a) and hers is some(b) and rows[i][j] == rows[i + 1][j + 1] + cost(a, b) {
      columns.push(Column { output: a, wanted: b })
      (i, j) = (i + 1, j + 1)
    } else if ours is not none and rows[i][j] == rows[i + 1][j] + 1 {
      columns.push(Column { output: ours, wanted: none })
      i += 1
    } else {
      columns.push(Column { output: none, wanted: hers })
      j += 1
    }
  }

  columns
}

fn cost(a: u8, b: u8) -> Int {
  if a == b { 0 } else { 1 }
}

// Row i has at j the fewest edits that turn `output[i..]` into `wanted[j..]`.
spec fn is_row(row: [Int], output: [u8], wanted: [u8], i: Int) -> Bool {
  0 <= i <= output.size
    and row.size == wanted.size + 1
    and every j in 0..=wanted.size { row[j] == fewest(output, wanted, i, j) }
}

fn all_rows(output: [u8], wanted: [u8]) -> List<List<Int>> {
  claim result.size == output.size + 1
  claim every i, row in result { is_row(row, output, wanted, i) }

  var rows = List.filled(output.size + 1, last_row(wanted))
  for from in reverse 0..output.size {
    rows[from] = row_above(rows[from + 1], output, wanted, from)
  }

  rows
}

// With no output left, all that is still wanted has to be added.
fn last_row(wanted: [u8]) -> List<Int> { List.filled_by(wanted.size + 1, j => wanted.size - j) }

fn row_above(below: [Int], output: [u8], wanted: [u8], i: Int) -> List<Int> {
  proved require i >= 0 and is_row(below, output, wanted, i + 1)
  claim is_row(result, output, wanted, i)

  var row = List.filled(wanted.size + 1, below[wanted.size] + 1)
  for j in reverse 0..wanted.size {
    row[j] = min(below[j + 1] + cost(output[i], wanted[j]), min(below[j], row[j + 1]) + 1)
  }

  row
}
