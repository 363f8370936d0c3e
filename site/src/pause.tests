// What comes of acting while a wave is still being shown. story/response.tests has the rule for
// holding a wave back by itself, and app.tests has a plan of the first room.
import random
import test_tabs { css, open_tab, wait }
import ./helpers/picture { arrows, check_picture, is_pink, remark, square_of, waiter_shown }
import ./helpers/player { chances, click_each, open_quietly, press_each, wave_key }
import ./rules/grid { Direction, Square }
import ./rules/party { Party }
import ./story/cast
import ./story/invitation { Invitation }
import ./visit { Visit }

with test_tabs

test "undo in the middle of the pause calls the whole thing off" {
  tab = open_tab("/")
  tab.press("right")
  tab.press("shift+up")
  wait(1500ms)
  press_each(tab, "z")
  expect not is_pink(tab, "clive") and square_of(tab, "clive") == (1, 2)
  expect square_of(tab, "you") == (1, 3) and tab.count(css(".actor .arm")) == 0
}

test "a step cuts the pause short, and the wave still counts" {
  tab = open_tab("/")
  for key in ["right", "w", "up"] { tab.press(key) }
  expect is_pink(tab, "clive") and square_of(tab, "clive") == (2, 2)
  expect square_of(tab, "you") == (1, 2)
}

test "a hint ends a pause at once, and nothing that was still to come replaces it" {
  tab = open_quietly("/?room=1")
  press_each(tab, "right")
  tab.press("w")
  wait(2s)
  expect remark(tab) == "…"
  tab.press("h")
  for delay in [0s, 5s] {
    wait(delay)
    expect is_pink(tab, "clive") and square_of(tab, "clive") == (2, 2)
    expect remark(tab) == "Stand on the footprints at E3, and wave at Priya."
    expect tab.is_visible("2 turns")
  }
}

test "a wave that's pressed twice is one wave" {
  tab = open_tab("/")
  for key in ["right", "w", "w"] { tab.press(key) }
  wait(10s)
  expect remark(tab) == "Clive blames an old cricket injury."
}

test "a double click on a guest is one wave" {
  tab = open_tab("/")
  click_each(tab, "B4")
  tab.double_click("B3: Clive, faces down, shuffles right")
  wait(10s)
  expect tab.is_visible("C3: Clive, pink, faces down, shuffles left")
  press_each(tab, "z")
  expect not is_pink(tab, "clive")
}

test "a wave during a pause goes ahead if the arrow that's showing still holds" {
  tab = open_quietly("/?seed=flan%2062&crowd=lively")
  press_each(tab, "up")
  tab.press("w")
  wait(2s)
  press_each(tab, "a")
  expect tab.is_visible("4 witnesses to go") and tab.is_visible("3 turns")
}

test "a wave during a pause is held back if the arrow that's showing is out of date" {
  // You're on D4. Maureen is above you, and shuffles onto the square that Dot, on your right,
  // wanted.
  tab = open_quietly("/?seed=flan%2011&crowd=lively")
  start = Invitation.gatecrash("flan 11", :lively).venue().puzzle.start
  dot = start.watcher(:east) else panic("nobody is on your right")
  tab.press("w")
  wait(2s)
  shown = arrows(tab)
  press_each(tab, "d")
  check_picture(tab, start.after([:wave(:north)]))
  expect arrows(tab)[dot] != shown[dot]
  expect remark(tab) == "Dot's arrow has changed. Wave again if you mean it."

  press_each(tab, "d")
  check_picture(tab, start.after([:wave(:north), :wave(:east)]))
}

test "a double click doesn't get past an arrow that's out of date" {
  tab = open_quietly("/?seed=flan%2011&crowd=lively")
  tab.press("w")
  wait(2s)
  tab.double_click("E4: Dot, faces left, shuffles up")
  wait(10s)
  expect square_of(tab, "dot") == (4, 3)
}

test "a wave at a nosy guest is held back until their stare has been shown" {
  // These fall in the pause, the shuffle and the waiter's move.
  delay = each(2s, 4500ms, 5800ms)
  tab = open_quietly("/?seed=olive%20120&crowd=late")
  click_each(tab, "B2")
  tab.press("s")
  turns = tab.texts(css(".turns"))
  wait(delay)
  tab.press("d")
  press_each(tab, "d")
  expect remark(tab).ends_with(" has turned. Wave again if you mean it.")
  expect tab.texts(css(".turns")) == turns
  press_each(tab, "d")
  expect remark(tab).ends_with(" isn't facing you, and misses it.")
}

test "a wave that would fool someone is held back until the waiter's turn has been shown" {
  set_time_limit(120s)
  tab = open_quietly("/?room=18")
  click_each(tab, "G3 F3 B1 B2 B2 C2 B6 B4 B4 C4 C6 C5 G5 F5 F5 F4 B6")
  expect tab.is_visible("52 turns") and waiter_shown(tab) == "G3 south"
  tab.click(css("[data-square=E6]"))

  // These fall in the pause and in the shuffle. A second click comes too soon to count.
  (delay, clicks) = each((2s, 1), (4500ms, 2))
  wait(delay)
  expect waiter_shown(tab) == "G3 south"
  for _ in 0..clicks { tab.click(css("[data-square=B5]")) }
  wait(10s)
  expect tab.is_visible("53 turns") and waiter_shown(tab) == "G3 north"
  expect remark(tab) == "The waiter has turned round, and is heading up. Wave again if you mean it."
  click_each(tab, "B5")
  expect tab.is_visible("54 turns") and waiter_shown(tab) == "G2 north"
}

// Two guests who can both be fooled from one square of a seed's room.
data Crossfire { seed: Text, start: Party, from: Square, first: Int, second: Int }

fn Crossfire.turns_arrow(self) -> Bool {
  guests = @start.guests
  placed = Party.of(@start.room, @from, guests) else panic("the square is taken")
  after = placed.after_one(:wave(guests[@first].facing.opposite()))
  after.shuffle(guests[@second]) != placed.shuffle(guests[@second])
}

fn crossfires() -> List<Crossfire> {
  var found = List<Crossfire>()

  // Fooling the first turns the second's arrow in only one room in a hundred, so some are listed.
  for n in List.filled_by(30, i => i) + [79, 91, 93, 178, 194, 225, 328, 575, 581, 708, 891] {
    seed = "olive {n}"
    start = Invitation.gatecrash(seed, :lively).venue().puzzle.start
    for (first, from) in chances(start) {
      for (second, other) in chances(start) {
        if first != second and other == from {
          found.push(Crossfire { seed, start, from, first, second })
        }
      }
    }
  }

  found
}

test "a hasty wave, pressed once or twice, moves a guest only by the arrow that was showing" {
  set_time_limit(300s)
  turns_arrow = each(true, false)
  var rng = random.new(1)
  cases = crossfires().filter(it => it.turns_arrow() == turns_arrow)
  for n in 0..8 {
    case = cases[rng.below(cases.size)]
    (is_click, is_doubled) = (n % 2 == 0, n >= 2)
    guest = case.start.guests[case.second]
    who = cast.guest(case.start, case.second).name
    tab = open_quietly("/{Visit(:gatecrash(case.seed, :lively)).address()}")
    click_each(tab, case.from.label())
    tab.press(wave_key(case.start.guests[case.first].facing.opposite()))
    wait(Duration.from_ms(rng.below(3800)))

    shown = Direction.from_name(arrows(tab)[case.second])
    for _ in 0..if is_doubled { 2 } else { 1 } {
      if is_click {
        tab.click(css("[data-square={guest.at.label()}]"))
      } else {
        tab.press(wave_key(guest.facing.opposite()))
      }

      wait(Duration.from_ms(rng.below(500)))
    }

    wait(10s)
    due = if not turns_arrow and shown is some(way) { guest.at.next(way) } else { guest.at }
    expect (square_of(tab, who), is_pink(tab, who)) == (some((due.x, due.y)), not turns_arrow)
    tab.close()
  }
}
