test "the cases have the answers that their hints lead to" {
  (case, answers) = each(
    (Case.too_many, "4800 8N1"),
    (Case.too_few, "19200 8N1"),
    (Case.flagged, "9600 8O1"),
    (Case.good_start, "9600 8N1"),
    (Case.crumbs, "38400 8E1, 38400 8O1"),
    (Case.repeats, "2400 8N1, 2400 8E1, 2400 8O1"),
  )
  expect puzzle_for(case, [], 0).answers(:shown).map(answer => answer.label()).join(", ") == answers
}

test "of the fixed cases, just one needs its flags" {
  case = each(Case.all.filter(one => one != :yours))
  made = puzzle_for(case, [], 0)
  expect (made.answers(:hidden) != made.answers(:shown)) == (case == :flagged)
}

test "even a message of one byte can be garbled another way" {
  bytes: List<u8> = [u8(each(0..256))]
  expect puzzle_for(:yours, bytes, next_deal(bytes, 7)) != puzzle_for(:yours, bytes, 7)
}
