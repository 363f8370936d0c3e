// Addresses, and the browser's Back and Forward.
import random
import test_tabs { BrowserTab, css, open_tab }
import ./helpers/player { choose_room, gatecrash, open_quietly, play, press_each, through_the_hall }

with test_tabs

test "an address names the room, and then whoever is away" {
  seed = Invitation.gatecrash("gin & tonic", :late)
  visits = [
    Visit(:room(12)),
    Visit(:room(12), absentee: :vicar),
    Visit(seed),
    Visit(seed, absentee: :dot),
  ]
  expect visits.map(visit => "{visit.address()}") == [
    "?room=12",
    "?room=12&without=vicar",
    "?seed=gin%20%26%20tonic&crowd=late",
    "?seed=gin%20%26%20tonic&crowd=late&without=dot",
  ]
}

test "an address with no such room leads to the first" {
  expect open_tab("/?room={each("0", "19", "-1", "attic", "")}").is_visible("Room 1 of 18")
}

test "Back returns to the room that you finished, though its address didn't name it" {
  tab = open_quietly("/")
  press_each(tab, through_the_hall)
  tab.click("Next room")
  tab.back()
  expect tab.is_visible("Room 1 of 18")
}

fn ask_for(tab: BrowserTab, chosen: Invitation) {
  if chosen is :gatecrash(seed, crowd) {
    gatecrash(tab, seed, crowd: crowd)
  } else {
    choose_room(tab, chosen.venue().title)
  }
}

test "Back and Forward retrace your rooms, and a game lasts for as long as you stay in its room" {
  set_time_limit(300s)
  (address, seed) = each(("/", 1), ("/?room=attic", 2), ("/?room=1", 3))
  choices: List<Invitation> = [:room(1), :room(2), :gatecrash("flan", :cosy)]
  tab = open_quietly(address)
  var rng = random.new(seed), trail: List<Invitation> = [:room(1)], at = 0
  for n in 0..12 {
    // Finishing the first room changes where an address that names no room leads.
    here = copy trail[at]
    solution = here.venue().puzzle.solution
    turns = if n == 0 { solution.size } else { 2 }
    press_each(tab, "r")
    play(tab, solution[..turns])

    match rng.below(6) {
      0 | 1 if at > 0 => {
        tab.back()
        at -= 1
      }
      2 | 3 if at + 1 < trail.size => {
        tab.forward()
        at += 1
      }
      4 => {
        tab.key_down("ctrl")
        ask_for(tab, :room(1 + rng.below(12)))
        tab.key_up("ctrl")
        tab.press("escape")
      }
      else => {
        chosen = choices[rng.below(choices.size)]
        ask_for(tab, chosen)
        if chosen != here { (trail, at) = (trail[..at + 1] + [chosen], at + 1) }
      }
    }

    expect tab.texts(css("hgroup h2")) == [trail[at].venue().title]
    if trail[at] == here {
      if tab.texts(css(".turns")) == ["0 turns"] { press_each(tab, "z") }
      expect tab.texts(css(".turns")) == ["{turns} turns"]
    }
  }
}
