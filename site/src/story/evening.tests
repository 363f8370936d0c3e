import ../rules/solver
import ./cast

test "any order works in the first room, and each room up to the twelfth leaves less to luck" {
  luck = chapters.map(chapter => solver.prospects(chapter.start).luck)
  expect luck[0] == 1.0
  for i in 1..12 { expect luck[i] < luck[i - 1] }
}

test "nobody is in a room twice" {
  party = chapters[each(0..chapters.size)].start
  people = List.filled_by(party.guests.size, i => cast.guest(party.room, i))
  expect Set.of(people).size == party.guests.size
}
