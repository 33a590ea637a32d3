part of edits

// Whatever these columns do with the two beginnings, the best that follows can't beat the fewest.
proof fn no_start_is_shorter(columns: [Column], output: [u8], wanted: [u8], i: Int, j: Int) {
  require 0 <= i <= output.size and 0 <= j <= wanted.size
  require lines_up(columns, output[..i], wanted[..j])
  claim edits_in(columns) + fewest(output, wanted, i, j) >= fewest(output, wanted, 0, 0)

  if columns.last() is some(last) {
    no_start_is_shorter(
      columns[..columns.size - 1],
      output,
      wanted,
      if last.output is none { i } else { i - 1 },
      if last.wanted is none { j } else { j - 1 },
    )
  }
}

proof fn none_only_if_equal(output: [u8], wanted: [u8], i: Int, j: Int) {
  require 0 <= i <= output.size and 0 <= j <= wanted.size
  claim (fewest(output, wanted, i, j) == 0) == (output[i..] == wanted[j..])

  if i < output.size and j < wanted.size { none_only_if_equal(output, wanted, i + 1, j + 1) }
}
