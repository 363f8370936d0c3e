import ../rules/solver

test "any order works in the first room, and each room up to the twelfth leaves less to luck" {
  luck = chapters.map(chapter => solver.prospects(chapter.start).luck)
  expect luck[0] == 1.0
  for i in 1..12 { expect luck[i] < luck[i - 1] }
}

test "the after-party's rooms get harder after each introduction, and the last is hardest of all" {
  luck = chapters.map(chapter => solver.prospects(chapter.start).luck)
  expect min(luck[12], luck[14]) > luck[13] > luck[15] > luck[16] > luck[17] > 0.0
  expect luck[17] < luck[11]
}

test "the waiter and the nosy guests come only to their own rooms" {
  number = each(1..=18)
  party = chapters[number - 1].start
  expect (party.waiter is not none) == (number is 13 | 14 | 17 | 18)
  expect party.guests.any(guest => guest.is_nosy) == (number >= 15)
}
