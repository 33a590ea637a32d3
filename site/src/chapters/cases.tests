test "the cases have the answers that their hints lead to" {
  (case, answers) = each(
    (Case.too_many, "4800 8N1"),
    (Case.too_few, "19200 8N1"),
    (Case.flagged, "9600 8O1"),
    (Case.good_start, "9600 8N1"),
    (Case.crumbs, "38400 8E1, 38400 8O1"),
    (Case.repeats, "2400 8N1, 2400 8E1, 2400 8O1"),
  )
  expect puzzle_for(case, [], 0).answers(:shown).map(answer => answer.label()).join(", ") == answers
}

test "of the fixed cases, just one needs its flags" {
  case = each(Case.all.filter(one => one != :yours))
  made = puzzle_for(case, [], 0)
  expect (made.answers(:hidden) != made.answers(:shown)) == (case == :flagged)
}

test "even a message of one byte can be garbled another way" {
  bytes: List<u8> = [u8(each(0..256))]
  expect puzzle_for(:yours, bytes, next_deal(bytes, 7, :shown)) != puzzle_for(:yours, bytes, 7)
  expect bytes_dealt(bytes, next_deal(bytes, 7, :hidden)) != bytes_dealt(bytes, 7)
}

fn bytes_dealt(own_bytes: List<u8>, deal: Int) -> List<u8> {
  puzzle_for(:yours, own_bytes, deal).shown.map(received => received.byte)
}

test "a deal that changes just the flags comes up only while they are shown" {
  // "ff" makes ten puzzles. Two of them show AD, and only one of those flags it.
  bytes: List<u8> = "ff".bytes
  expect puzzle.all_for(bytes, Settings {}).size == 10
  expect bytes_dealt(bytes, 6) == [0xad] and bytes_dealt(bytes, 8) == [0xad]

  (flags, others): (Flags, List<Int>) =
    each((:shown, [0, 1, 2, 3, 4, 5, 7, 8, 9]), (:hidden, [0, 1, 2, 3, 4, 5, 7, 9]))
  expect Set.of(List.filled_by(200, _ => next_deal(bytes, 6, flags))) == Set.of(others)
}
