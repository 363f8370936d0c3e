import random
import test_tabs { BrowserTab, css, open_tab, wait }
import ../helpers/picture { arrows, is_pink, remark, square_of }
import ../helpers/player {
  choose_room, gatecrash, open_quietly, play, press_each, through_the_hall,
}
import ../rules/grid { Direction }
import ../rules/party { Move }
import ../story/cast

with test_tabs

fn wave_and_check_arrows(tab: BrowserTab, wave: Move, people: [cast.Person]) {
  promised = arrows(tab)
  before = people.map(who => (square_of(tab, who.name), is_pink(tab, who.name)))
  play(tab, [wave])
  for i, who in people {
    (some((x, y)), was_pink) = before[i] else panic("{who.name} isn't drawn")
    way = if is_pink(tab, who.name) == was_pink { none } else { Direction.from_name(promised[i]) }
    expect square_of(tab, who.name) == (x + (way?.dx else 0), y + (way?.dy else 0))
  }
}

test "the whole evening can be played, and every guest goes where their arrow pointed" {
  set_time_limit(600s)
  tab = open_quietly("/")
  for n, chapter in evening.chapters {
    expect not tab.is_visible("That's the whole party. Nobody will ever speak of it again.")
    if n > 0 { tab.click("Next room") }
    expect tab.texts(css("hgroup h2")) == [chapter.title]
    people = cast.guests(chapter.start)
    for move in chapter.puzzle().solution {
      if move is :wave(_) { wave_and_check_arrows(tab, move, people) } else { play(tab, [move]) }
    }
  }

  expect tab.is_visible("That's the whole party. Nobody will ever speak of it again.")
  tab.click("Rooms")
  expect tab.count(css(".rooms .star")) == 18
}

test "leaving in the middle of a pause leaves it behind, and Back returns" {
  tab = open_tab("/?room=1")
  tab.press("right")
  tab.press("w")
  choose_room(tab, "The Buffet")
  wait(10s)
  expect tab.is_visible("Room 3 of 18") and tab.count(css("dialog")) == 0
  expect remark(tab) == "Everybody saw." and tab.is_disabled("Undo")
  tab.back()
  expect tab.is_visible("Room 1 of 18")
}

test "an address with no such room leads to the first" {
  expect open_tab("/?room={each("0", "19", "-1", "attic", "")}").is_visible("Room 1 of 18")
}

test "choosing the room that you're in starts it over, which can be undone" {
  tab = open_quietly("/?room=1")
  press_each(tab, "right w")
  choose_room(tab, "The Hall")
  expect tab.is_visible("0 turns")
  press_each(tab, "z")
  expect tab.is_visible("2 turns") and is_pink(tab, "clive")
}

test "opening a room in another tab leaves this one's game alone" {
  tab = open_quietly("/?room=1")
  press_each(tab, "right w")
  tab.click("Rooms")

  // Meta opens a tab only on a Mac. The test's browser would follow the link by itself.
  tab.key_down(each("ctrl", "shift"))
  tab.click(css(".rooms a", showing: "The Buffet"))
  expect tab.address() == "/?room=1" and is_pink(tab, "clive")
}

test "Back returns to the room that you finished, though its address didn't name it" {
  tab = open_quietly("/")
  press_each(tab, through_the_hall)
  tab.click("Next room")
  tab.back()
  expect tab.is_visible("Room 1 of 18")
}

fn ask_for(tab: BrowserTab, chosen: Invitation) {
  if chosen is :gatecrash(seed, crowd) {
    gatecrash(tab, seed, crowd: crowd)
  } else {
    choose_room(tab, chosen.venue().title)
  }
}

test "Back and Forward retrace your rooms, and a game lasts for as long as you stay in its room" {
  set_time_limit(300s)
  (address, seed) = each(("/", 1), ("/?room=attic", 2), ("/?room=1", 3))
  choices: List<Invitation> = [:room(1), :room(2), :gatecrash("flan", :cosy)]
  tab = open_quietly(address)
  var rng = random.new(seed), trail: List<Invitation> = [:room(1)], at = 0
  for n in 0..12 {
    // Finishing the first room changes where an address that names no room leads.
    here = copy trail[at]
    solution = here.venue().puzzle.solution
    turns = if n == 0 { solution.size } else { 2 }
    press_each(tab, "r")
    play(tab, solution[..turns])

    match rng.below(6) {
      0 | 1 if at > 0 => {
        tab.back()
        at -= 1
      }
      2 | 3 if at + 1 < trail.size => {
        tab.forward()
        at += 1
      }
      4 => {
        tab.key_down("ctrl")
        ask_for(tab, :room(1 + rng.below(12)))
        tab.key_up("ctrl")
        tab.press("escape")
      }
      else => {
        chosen = choices[rng.below(choices.size)]
        ask_for(tab, chosen)
        if chosen != here { (trail, at) = (trail[..at + 1] + [chosen], at + 1) }
      }
    }

    expect tab.texts(css("hgroup h2")) == [trail[at].venue().title]
    if trail[at] == here {
      if tab.texts(css(".turns")) == ["0 turns"] { press_each(tab, "z") }
      expect tab.texts(css(".turns")) == ["{turns} turns"]
    }
  }
}
