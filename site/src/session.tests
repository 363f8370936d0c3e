// Plays the page at random beside a plain list of positions, and reads the picture back each time.
import random
import test_tabs { BrowserTab, css, wait }
import ./helpers/picture { arrows, is_pink, square_of, square_under, waiter_shown, way_of }
import ./helpers/player { click_each, open_quietly, press_each }
import ./rules/walk { Reach }

with test_tabs

data Visited { party: Party, heading: Direction = :south, turns: Int = 0 }

fn check_picture(tab: BrowserTab, party: Party) {
  expect square_of(tab, "you") == (party.you.x, party.you.y)
  expect tab.is_visible(css(".ending")) == (party.status != :mingling)
  expect waiter_shown(tab) == party.waiter.map(it => "{it.at.label()} {it.heading.name}")
  if party.status != :mingling { return }

  expect arrows(tab) == party.guests.map(guest => "{party.shuffle(guest)?.name else "nowhere"}")
  for i, guest in party.guests {
    who = cast.guest(party, i).name
    expect square_of(tab, who) == (guest.at.x, guest.at.y) and is_pink(tab, who) == guest.is_pink
    expect tab.attribute(css("[data-person={who}] .figure"), "data-gaze") == guest.facing.name
    expect (tab.count(css("[data-person={who}] .opera-glasses")) == 1) == guest.is_nosy
    expect square_under(tab, "[data-guest='{i}']") == (guest.at.x, guest.at.y)

    favored = guest.facing.turned(guest.favors)
    dotted = "[data-guest='{i}'] .blocked"
    if party.guest_at(guest.at.next(favored)) is none
        and party.waiter?.at != guest.at.next(favored) {
      expect tab.count(css(dotted)) == 0
    } else {
      expect way_of(tab, dotted) == favored.name
    }
  }
}

// Each guest who could be fooled next, pink or not, with a square to do it from.
fn chances(party: Party) -> List<(Int, Square)> {
  var found = List<(Int, Square)>()
  for from in Reach(party).squares() {
    for direction in Direction.all {
      if party.reaction(from, direction) is :fooled(i) { found.push((i, from)) }
    }
  }

  found
}

// `visited` has every position that undo goes back through, and then the present one.
type Player { tab: BrowserTab, visited: List<Visited>, pink_shuffles: Int = 0 }

fn Player.now(self) -> Visited { @visited[@visited.size - 1] }

fn Player.note(edit self, moves: [Move]) {
  var now = @now()
  for move in moves {
    if now.party.play(move) and move is :step(way) | :wave(way) {
      (now.heading, now.turns) = (way, now.turns + 1)
    }
  }

  if now != @now() { @visited.push(now) }
}

fn Player.fool(edit self, index: Int, from: Square) {
  party = @now().party
  guest = party.guests[index]
  click_each(@tab, from.label())
  @note(Reach(party).steps_to(from) else panic("it's out of reach"))

  way = Direction.from_name(way_of(@tab, "[data-guest='{index}'] .shuffle"))
  click_each(@tab, guest.at.label())
  @note([:wave(guest.facing.opposite())])
  expect square_of(@tab, cast.guest(party, index).name)
    == (guest.at.x + (way?.dx else 0), guest.at.y + (way?.dy else 0))
  if guest.is_pink and way is not none { @pink_shuffles += 1 }
}

fn Player.act(edit self, edit rng: random.Rng) {
  party = @now().party
  direction = Direction.all[rng.below(4)]
  match rng.below(16) {
    0 => {
      press_each(@tab, "r")
      if @now().turns > 0 { @visited.push(@visited[0]) }
    }
    1 | 2 => {
      press_each(@tab, direction.word)
      @note([:step(direction)])
    }
    3 | 4 => {
      press_each(@tab, wave_key(direction))
      @note([:wave(direction)])
    }
    5..=12 if party.status == :mingling and rng.choice(chances(party)) is some((guest, from)) =>
      @fool(guest, from)
    else => {
      press_each(@tab, "z")
      if @visited.size > 1 { _ = @visited.pop() }
    }
  }
}

table wave_key(direction: Direction) -> Str {
  :north => "w"
  :west  => "a"
  :south => "s"
  :east  => "d"
}

test "whatever you do, the picture shows the position, and even a pink guest follows their arrow" {
  set_time_limit(300s)
  (chosen, seed) = each(
    (Invitation.room(5), 1),
    (Invitation.room(9), 2),
    (Invitation.gatecrash("trifle", :lively), 3),
    (Invitation.room(17), 4),
  )
  var rng = random.new(seed)
  var player = Player {
    tab: open_quietly("/{chosen.address()}"),
    visited: [Visited { party: chosen.venue().puzzle.start }],
  }

  for _ in 0..40 {
    player.act(edit rng)
    now = player.now()
    check_picture(player.tab, now.party)
    expect player.tab.attribute(css("[data-person=you] .figure"), "data-facing") == now.heading.name
    expect player.tab.texts(css(".turns")) == [now.turns.with_noun("turn", "turns")]
    expect player.tab.is_disabled("Undo") == (player.visited.size == 1)
  }

  // Otherwise this game has missed the case in the title.
  expect player.pink_shuffles > 0
}

test "a wave during a pause is held back if the arrow that's showing is out of date" {
  // You're on D4. Maureen is above you, and shuffles onto the square that Dot, on your right,
  // wanted.
  tab = open_quietly("/?seed=flan%2011&crowd=lively")
  start = Invitation.gatecrash("flan 11", :lively).venue().puzzle.start
  dot = start.watcher(:east) else panic("nobody is on your right")
  tab.press("w")
  wait(2s)
  shown = arrows(tab)
  press_each(tab, "d")
  check_picture(tab, start.after([:wave(:north)]))
  expect arrows(tab)[dot] != shown[dot]
  expect picture.remark(tab) == "Dot's arrow has changed. Wave again if you mean it."

  press_each(tab, "d")
  check_picture(tab, start.after([:wave(:north), :wave(:east)]))
}

test "a wave during a pause goes ahead if the arrow that's showing still holds" {
  tab = open_quietly("/?seed=flan%2062&crowd=lively")
  press_each(tab, "up")
  tab.press("w")
  wait(2s)
  press_each(tab, "a")
  expect tab.is_visible("4 witnesses to go") and tab.is_visible("3 turns")
}

test "a double click doesn't get past an arrow that's out of date" {
  tab = open_quietly("/?seed=flan%2011&crowd=lively")
  tab.press("w")
  wait(2s)
  tab.double_click("E4: Dot, faces left, shuffles up")
  wait(10s)
  expect square_of(tab, "dot") == (4, 3)
}

// Two guests who can both be fooled from one square of a seed's room.
data Crossfire { seed: Text, start: Party, from: Square, first: Int, second: Int }

fn Crossfire.turns_arrow(self) -> Bool {
  guests = @start.guests
  placed = Party.of(@start.room, @from, guests) else panic("the square is taken")
  after = placed.after_one(:wave(guests[@first].facing.opposite()))
  after.shuffle(guests[@second]) != placed.shuffle(guests[@second])
}

fn crossfires() -> List<Crossfire> {
  var found = List<Crossfire>()

  // Fooling the first turns the second's arrow in only one room in a hundred, so some are listed.
  for n in List.filled_by(30, i => i) + [79, 91, 93, 178, 194, 225, 328, 575, 581, 708, 891] {
    seed = "olive {n}"
    start = Invitation.gatecrash(seed, :lively).venue().puzzle.start
    for (first, from) in chances(start) {
      for (second, other) in chances(start) {
        if first != second and other == from {
          found.push(Crossfire { seed, start, from, first, second })
        }
      }
    }
  }

  found
}

test "a hasty wave, pressed once or twice, moves a guest only by the arrow that was showing" {
  set_time_limit(300s)
  turns_arrow = each(true, false)
  var rng = random.new(1)
  cases = crossfires().filter(it => it.turns_arrow() == turns_arrow)
  for n in 0..8 {
    case = cases[rng.below(cases.size)]
    (is_click, is_doubled) = (n % 2 == 0, n >= 2)
    guest = case.start.guests[case.second]
    who = cast.guest(case.start, case.second).name
    tab = open_quietly("/{Invitation.gatecrash(case.seed, :lively).address()}")
    click_each(tab, case.from.label())
    tab.press(wave_key(case.start.guests[case.first].facing.opposite()))
    wait(Duration.from_ms(rng.below(3800)))

    shown = Direction.from_name(arrows(tab)[case.second])
    for _ in 0..if is_doubled { 2 } else { 1 } {
      if is_click {
        tab.click(css("[data-square={guest.at.label()}]"))
      } else {
        tab.press(wave_key(guest.facing.opposite()))
      }

      wait(Duration.from_ms(rng.below(500)))
    }

    wait(10s)
    due = if not turns_arrow and shown is some(way) { guest.at.next(way) } else { guest.at }
    expect (square_of(tab, who), is_pink(tab, who)) == (some((due.x, due.y)), not turns_arrow)
    tab.close()
  }
}
