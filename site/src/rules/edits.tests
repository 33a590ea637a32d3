// The two rows, with a dash for a gap.
fn drawn(output: Str, wanted: Str) -> (Text, Text) {
  columns = line_up(output.bytes, wanted.bytes)
  (
    columns.map(column => column.output else '-').utf8_lossy(),
    columns.map(column => column.wanted else '-').utf8_lossy(),
  )
}

test "a byte that is added, dropped or changed counts once" {
  (output, wanted, edits) = each(
    ("boot", "boot", 0),
    ("boot", "oot", 1),
    ("oot", "boot", 1),
    ("boot", "boat", 1),
    ("boot", "obot", 2),
    ("kitten", "sitting", 3),
    ("", "boot", 4),
    ("boot", "", 4),
    ("", "", 0),
  )
  expect count(output.bytes, wanted.bytes) == edits
}

test "the bytes after a gap still face their equals" {
  expect drawn("login", "ogin") == ("login", "-ogin")
  expect drawn("lgin", "logan") == ("l-gin", "logan")
}

test "outputs with nothing in common start together" {
  expect drawn("Hello", "xy") == ("Hello", "xy---")
  expect drawn("00", "0000") == ("00--", "0000")
}

// "The fewest bytes to add, drop or change", taken literally. It makes every single edit, again and
// again, until it gets there.
fn edits_by_search(output: List<u8>, wanted: List<u8>) -> Int {
  var reached = Set.of([output]), edits = 0
  while not reached.has(wanted) {
    for bytes in copy reached {
      for at in 0..=bytes.size {
        if at < bytes.size { reached.add(bytes[..at] + bytes[at + 1..]) }
        for byte in Set.of(wanted) {
          reached.add(bytes[..at] + [byte] + bytes[at..])
          if at < bytes.size { reached.add(bytes[..at] + [byte] + bytes[at + 1..]) }
        }
      }
    }

    edits += 1
  }

  edits
}

// Few values, so that the two outputs have bytes in common.
fn shortened(bytes: [u8], size: Int) -> List<u8> { bytes[..min(bytes.size, size)].map(b => b % 3) }

test "the count agrees with a search through single edits" (a: List<u8>, b: List<u8>) {
  (output, wanted) = (shortened(a, 5), shortened(b, 4))
  expect count(output, wanted) == edits_by_search(output, wanted)
}

test "the columns spell both outputs, with just the edits that are counted" (
  a: List<u8>,
  b: List<u8>,
) {
  (output, wanted) = (shortened(a, 60), shortened(b, 60))
  columns = line_up(output, wanted)
  expect columns.filter_map(column => column.output) == output
  expect columns.filter_map(column => column.wanted) == wanted
  expect columns.count(column => column.is_edit()) == count(output, wanted)
}
