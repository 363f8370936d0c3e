import ./evening { chapters }
import ./invitation { any_room }

test "nobody is in a room twice" {
  party = chapters[each(0..chapters.size)].start
  people = guests(party)
  expect Set.of(people).size == party.guests.size and not people.has(:waiter)
}

test "whoever goes home, everyone else starts as they did, and keeps their face to the end" {
  set_time_limit(120s)
  puzzle = any_room().venue().puzzle
  full = puzzle.start
  people = guests(full)
  for index, person in people {
    practice = puzzle.without(index) else continue
    start = practice.start
    expect (start.room, start.you, start.waiter) == (full.room, full.you, full.waiter)
    expect start.guests == full.guests.filter(it => standing_on(full, it.at) != person)
    expect start.guests.all(it => standing_on(start, it.at) == standing_on(full, it.at))

    end = start.after(practice.solution)
    expect guests(end) == people.filter(it => it != person) and absentee(end) == person
  }
}
