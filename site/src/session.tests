// The game in play: undo, starting over, and a picture that always catches up with the position.
import random
import test_tabs { BrowserTab, css, open_tab }
import ./helpers/picture { check_picture, is_pink, square_of, way_of }
import ./helpers/player { chances, click_each, open_quietly, press_each, wave_key }
import ./rules/walk { Reach }
import ./story/invitation { Invitation }

with test_tabs

test "starting over can be undone" {
  tab = open_tab("/")
  press_each(tab, "right w r")
  expect square_of(tab, "you") == (0, 3) and not is_pink(tab, "clive")
  press_each(tab, "z")
  expect square_of(tab, "you") == (1, 3) and is_pink(tab, "clive")
}

data Visited { party: Party, heading: Direction = :south, turns: Int = 0 }

// Plays the page at random, beside a plain list of positions. `visited` has every position that
// undo goes back through, and then the present one.
type Player { tab: BrowserTab, visited: List<Visited>, pink_shuffles: Int = 0 }

fn Player.now(self) -> Visited { @visited[@visited.size - 1] }

fn Player.note(edit self, moves: [Move]) {
  var now = @now()
  for move in moves {
    if now.party.play(move) and move is :step(way) | :wave(way) {
      (now.heading, now.turns) = (way, now.turns + 1)
    }
  }

  if now != @now() { @visited.push(now) }
}

fn Player.fool(edit self, index: Int, from: Square) {
  party = @now().party
  guest = party.guests[index]
  click_each(@tab, from.label())
  @note(Reach(party).steps_to(from) else panic("it's out of reach"))

  way = Direction.from_name(way_of(@tab, "[data-guest='{index}'] .shuffle"))
  click_each(@tab, guest.at.label())
  @note([:wave(guest.facing.opposite())])
  expect square_of(@tab, cast.guest(party, index).name)
    == (guest.at.x + (way?.dx else 0), guest.at.y + (way?.dy else 0))
  if guest.is_pink and way is not none { @pink_shuffles += 1 }
}

fn Player.act(edit self, edit rng: random.Rng) {
  party = @now().party
  direction = Direction.all[rng.below(4)]
  match rng.below(16) {
    0 => {
      press_each(@tab, "r")
      if @now().turns > 0 { @visited.push(@visited[0]) }
    }
    1 | 2 => {
      press_each(@tab, direction.word)
      @note([:step(direction)])
    }
    3 | 4 => {
      press_each(@tab, wave_key(direction))
      @note([:wave(direction)])
    }
    5..=12 if party.status == :mingling and rng.choice(chances(party)) is some((guest, from)) =>
      @fool(guest, from)
    else => {
      press_each(@tab, "z")
      if @visited.size > 1 { _ = @visited.pop() }
    }
  }
}

test "whatever you do, the picture shows the position, and even a pink guest follows their arrow" {
  set_time_limit(300s)
  (chosen, seed) = each(
    (Invitation.room(5), 1),
    (Invitation.room(9), 2),
    (Invitation.gatecrash("trifle", :lively), 3),
    (Invitation.room(17), 4),
  )
  var rng = random.new(seed)
  var player = Player {
    tab: open_quietly("/{Visit(chosen).address()}"),
    visited: [Visited { party: chosen.venue().puzzle.start }],
  }

  for _ in 0..40 {
    player.act(edit rng)
    now = player.now()
    check_picture(player.tab, now.party)
    expect player.tab.attribute(css("[data-person=you] .figure"), "data-facing") == now.heading.name
    expect player.tab.texts(css(".turns")) == [now.turns.with_noun("turn", "turns")]
    expect player.tab.is_disabled("Undo") == (player.visited.size == 1)
  }

  // Otherwise this game has missed the case in the title.
  expect player.pink_shuffles > 0
}
