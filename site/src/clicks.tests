// Clicks on points of the picture, as a mouse does. That takes Chromium, which knows what's there.
import test_tabs { BoundingBox, BrowserTab, css, wait }
import ./helpers/picture { is_pink, remark, square_of, waiter_shown }
import ./helpers/player { click_each, open_quietly, open_still, play, press_each }
import ./rules/grid { Direction, Square }
import ./rules/party { Party }
import ./rules/walk { Reach }
import ./story/cast { Person }
import ./story/evening { chapters }

with test_tabs

// The point is in the picture's units. A square is 100 by 94, and A1's far left corner is (0, 0).
fn click_at(tab: BrowserTab, x: F64, y: F64) {
  tab.point_at(css(".board"), x, y)
  tab.pointer_down()
  tab.pointer_up()
  wait(10s)
}

test "a click on your own hat or eyes does nothing, and one on the face behind waves" {
  set_time_limit(120s)
  tab = open_still("/?room=13&without=bernie")
  click_each(tab, "C5")
  for (x, y) in [(248.0, 349.0), (240.0, 373.0)] {
    click_at(tab, x, y)
    expect square_of(tab, "you") == (2, 4) and tab.is_visible("4 turns")
    expect square_of(tab, "oona") == (2, 3) and remark(tab) == "Oona is looking right at you."
  }

  click_at(tab, 250.0, 280.0)
  expect tab.has_text(css(".cornered"), "Oona: ") and tab.is_visible("5 turns")
}

test "a click on a plume waves at its owner, and one on the floor beside it walks" {
  set_time_limit(120s)
  tab = open_still("/?room=15")
  click_each(tab, "C1")
  click_at(tab, 221.0, 156.0)
  expect square_of(tab, "you") == (2, 0) and tab.is_visible("4 turns")
  expect tab.has_text(css(".cornered"), "Maureen: ")
  press_each(tab, "z")
  click_at(tab, 208.0, 102.0)
  expect square_of(tab, "you") == (2, 1) and tab.is_visible("4 turns")
}

test "a click on a guest doesn't fool the one who's standing between you, though a key does" {
  tab = open_quietly("/?room=13")
  click_each(tab, "C5 C3")
  expect not is_pink(tab, "oona") and tab.is_visible("4 turns")
  expect remark(tab) == "Oona is in the way, and would think that you meant them."
  press_each(tab, "w")
  expect is_pink(tab, "oona") and waiter_shown(tab) == "C2 east" and tab.is_visible("5 turns")
}

fn people(party: Party) -> List<(Person, Square)> {
  party.room.squares().filter_map(square => {
    (if square == party.you { Person.you } else { try cast.standing_on(party, square) }, square)
  })
}

fn box_has(box: BoundingBox, x: F64, y: F64) -> Bool {
  box.x <= x <= box.x + box.width and box.y <= y <= box.y + box.height
}

fn lumps(tab: BrowserTab, person: Person) -> List<BoundingBox> {
  tab.bounding_boxes(css("[data-person={person.name}] .crease"))
}

// The middle of each lump of someone that sticks out of their square, in the window's pixels. That
// leaves out any that a nearer person may be covering, or that's right beside an earlier one.
fn overhangs(tab: BrowserTab, party: Party, person: Person, square: Square) -> List<(F64, F64)> {
  nearer = people(party).filter(((other, at)) => other != person and at.y >= square.y)
  hidden = nearer.flat_map(((other, _)) => lumps(tab, other))
  floor = tab.bounding_box(css("[data-square={square.label()}] rect"))
  var points = List<(F64, F64)>()
  for lump in lumps(tab, person) {
    (x, y) = (lump.x + lump.width / 2.0, lump.y + lump.height / 2.0)
    if box_has(floor, x, y) or hidden.any(box => box_has(box, x, y)) { continue }
    if points.any(point => (point.0 - x).abs() + (point.1 - y).abs() < floor.width / 6.0) {
      continue
    }

    points.push((x, y))
  }

  points
}

// What has come of a click, which is then taken back. `turns` is how many there were before it.
fn outcome(tab: BrowserTab, turns: [Text]) -> Text {
  wait(10s)
  (now, said) = (tab.texts(css(".turns")), remark(tab))
  if now != turns { press_each(tab, "z") }

  // There's furniture on A1, so this leaves a remark that no click on a person would.
  tab.press_in(css("[data-square=A1]"), "enter")
  "{now.join("")}: {said}"
}

test "whatever sticks out of someone's square, a click on it does what choosing them does" {
  set_time_limit(300s)
  (number, move_count) = each((16, 0), (17, 12), (18, 0))
  puzzle = chapters[number - 1].puzzle()
  moves = puzzle.solution[..move_count]
  party = puzzle.start.after(moves)
  tab = open_still("/?room={number}")
  play(tab, moves)
  turns = tab.texts(css(".turns"))
  page = tab.bounding_box(css("main"))
  _ = outcome(tab, turns)
  for (person, square) in people(party) {
    if person != :you { tab.press_in(css("[data-square={square.label()}]"), "enter") }
    due = outcome(tab, turns)
    points = overhangs(tab, party, person, square)
    expect not points.is_empty() or person != :you
    for (x, y) in points {
      tab.point_at(css("main"), x - page.x, y - page.y)
      tab.pointer_down()
      tab.pointer_up()
      expect "{person.name} at {x}, {y}: {outcome(tab, turns)}"
        == "{person.name} at {x}, {y}: {due}"
    }
  }
}

test "wherever you stand, a click on someone fools nobody else, and brings nobody else over" {
  set_time_limit(300s)
  number = each(13, 14, 17)
  party = chapters[number - 1].start
  tab = open_quietly("/?room={number}")
  for from in Reach(party).squares() {
    if Direction.all.all(way => party.reaction(from, way) is not :fooled(_)) { continue }
    click_each(tab, from.label())
    turns = tab.texts(css(".turns"))
    for (person, square) in people(party) {
      if person == :you or from.direction_to(square) is none { continue }
      click_each(tab, square.label())
      expect tab.texts(css(".roster .pink")).all(name => name == person.called)
      expect tab.texts(css(".cornered p")).all(chat => chat.starts_with(person.called))
      _ = outcome(tab, turns)
    }
  }
}
