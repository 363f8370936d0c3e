// Does what a player would, for the page tests. Each move is given time to be shown.
import test_tabs { BrowserTab, css, open_blank_tab, role, wait }
import ../rules/generator { Crowd }
import ../rules/grid { Direction, Square }
import ../rules/party { Move, Party }
import ../rules/walk { Reach }
import ./picture { remark }

// Sound moves a test from the simulated browser to Chromium, which is slow for a long game.
// `results` is what an earlier visit saved, if anything.
pub fn open_quietly(address: Str, results: Str? = none) -> BrowserTab {
  tab = open_blank_tab()
  tab.store(:local, "everybody-waves-once.settings", `{"pause": "awful", "has_sound": false}`)
  if results is some(saved) { tab.store(:local, results_key, saved) }
  tab.visit(address)
  tab
}

// With no animation, nothing sways or plops while it's being measured.
pub fn open_still(address: Str) -> BrowserTab {
  tab = open_quietly(address)
  tab.set_reduced_motion(true)
  tab
}

pub const results_key = "everybody-waves-once.results"

// Takes each room's number and turns. This is written by hand, as the page has always saved it, so
// that the tests notice if old results no longer open.
pub fn starred_results(rooms: [(Int, Int)]) -> Text {
  results = rooms.map(((room, turns)) => "[{room},\{\"has_star\":true,\"turns\":{turns}}]")
  "\{\"by_room\":[{results.join(",")}]}"
}

pub fn press_each(tab: BrowserTab, keys: Str) {
  for key in keys.words() {
    tab.press(key)
    wait(10s)
  }
}

// The keys for the shortest way out of the first room.
pub const through_the_hall =
  "right w right right right up a left down left left left up up d right right up up"

pub fn key_for(move: Move) -> Text {
  match move {
    :step(direction) => "{direction.word}"
    :wave(direction) => "shift+{direction.word}"
  }
}

pub table wave_key(direction: Direction) -> Str {
  :north => "w"
  :west  => "a"
  :south => "s"
  :east  => "d"
}

pub fn play(tab: BrowserTab, moves: [Move]) {
  for move in moves { press_each(tab, key_for(move)) }
}

// Takes squares such as "B4 B3".
pub fn click_each(tab: BrowserTab, squares: Str) {
  for square in squares.words() {
    tab.click(css("[data-square={square}]"))
    wait(10s)
  }
}

pub fn click_door(tab: BrowserTab) {
  tab.click("The door")
  wait(10s)
}

pub fn leave_after(tab: BrowserTab, squares: Str) {
  click_each(tab, squares)
  click_door(tab)
}

// Each guest who could be fooled next, pink or not, with a square to do it from.
pub fn chances(party: Party) -> List<(Int, Square)> {
  var found = List<(Int, Square)>()
  for from in Reach(party).squares() {
    for direction in Direction.all {
      if party.reaction(from, direction) is :fooled(i) { found.push((i, from)) }
    }
  }

  found
}

pub fn follow_hint(tab: BrowserTab) {
  tab.press("h")
  hint = remark(tab)
  if hint.strip_prefix("Stand on the footprints at ") is some(rest) {
    click_each(tab, rest.first_bytes(2))
  }

  name = tab.texts(css(".roster li")).first_where(it => hint.contains(it))
    else panic("the hint names nobody")
  tab.click(css(".target[aria-label*='{name}']"))
  wait(10s)
}

pub fn choose_room(tab: BrowserTab, title: Str) {
  tab.click("Rooms")
  tab.click(css(".rooms a", showing: title))
}

// Without a crowd, this keeps the one that the form offers.
pub fn gatecrash(tab: BrowserTab, seed: Str, crowd: Crowd? = none) {
  tab.click("Gatecrash")
  tab.type("Seed", seed)
  if crowd is some(chosen) { tab.type("Crowd", option_for(chosen)) }
  tab.click("Let yourself in")
}

table option_for(crowd: Crowd) -> Str {
  :cosy    => "Cosy, with 4 guests"
  :lively  => "Lively, with 6 guests"
  :heaving => "Heaving, with 8 guests"
  :late    => "Late, with 6 guests"
}

pub fn send_home(tab: BrowserTab, choice: Str) {
  tab.click("Send one home")
  tab.click(role(:button, choice))
}
