// Practicing with one guest sent home. Room 13 has Bernie at C3, Keith at B4 and Oona at C4.
import test_tabs { BrowserTab, css, role }
import ./helpers/picture { arrows, label_of, remark, square_of, waiter_shown, way_of }
import ./helpers/player {
  choose_room, click_door, click_each, follow_hint, gatecrash, leave_after, open_quietly,
  press_each, results_key, send_home, starred_results,
}

with test_tabs

const usual_advice =
  "The waiter counts as someone behind. Fool a guest, and he follows his chevrons one square."

fn card(tab: BrowserTab) -> Text { tab.texts(css("hgroup p")).join("") }

fn ending(tab: BrowserTab) -> List<Text> { tab.texts(css(".ending :is(h2, p, button)")) }

fn practice_ending(turns: Int) -> List<Text> {
  [
    "That was only practice.",
    "Out in {turns} turns. It earns no star, and no result is saved.",
    "Play again",
    "Now with everyone",
  ]
}

// What Rooms says under room 13, and how many stars it shows.
fn listed_result(tab: BrowserTab) -> (Text, Int) {
  tab.click("Rooms")
  shown = (tab.texts(css(".rooms small"))[12], tab.count(css(".rooms .star")))
  tab.click("Close")
  shown
}

test "practice earns no star and saves nothing, and then leads to the full room" {
  tab = open_quietly("/?room=13&without=keith")
  leave_after(tab, "C1 C3 C5 C4")
  expect ending(tab) == practice_ending(18) and tab.count(css(".star")) == 0
  expect tab.texts(css(".ending .primary")) == ["Now with everyone"]
  expect listed_result(tab) == ("3 guests", 0) and tab.stored(:local, results_key) is none

  tab.click("Now with everyone")
  expect tab.address() == "/?room=13" and tab.is_visible("3 witnesses to go")
  expect card(tab) == usual_advice and tab.is_disabled("Undo")
  tab.back()
  expect card(tab) == "Keith has gone home." and tab.is_visible("2 witnesses to go")
}

test "a quicker way out in practice leaves the saved result alone" {
  saved = starred_results([(13, 25)])
  tab = open_quietly("/?room=13&without=bernie", results: saved)
  leave_after(tab, "A4 B4 C5 C4")
  expect ending(tab) == practice_ending(20)
  expect listed_result(tab) == ("25 turns", 1) and tab.stored(:local, results_key) == saved
}

test "the guest stays away through undo, Play again and a reload" {
  tab = open_quietly("/?room=13&without=bernie")
  leave_after(tab, "A4 B4 C5 C4")
  tab.click("Play again")
  expect tab.is_visible("0 turns") and tab.texts(css(".roster li")) == ["Keith", "Oona"]
  press_each(tab, "z z")
  expect tab.texts(css(".roster .pink")) == ["Keith", "Oona"]
  tab.reload()
  expect tab.texts(css(".roster li")) == ["Keith", "Oona"] and card(tab) == "Bernie has gone home."
}

test "those who stay keep their names in the commentary, and when they come to chat" {
  tab = open_quietly("/?room=13&without=bernie")
  click_each(tab, "A4 B4")
  expect remark(tab).contains("waiter") and tab.texts(css(".roster .pink")) == ["Keith"]
  press_each(tab, "r")
  click_each(tab, "C5")
  expect remark(tab) == "Oona is looking right at you."
  click_each(tab, "C4")
  expect tab.texts(css(".ending p"))
    == ["Oona: “There are only nine hundred photos. This is the airport.”"]
}

test "the hints get you out of room 12 without the Vicar" {
  set_time_limit(120s)
  tab = open_quietly("/?room=12&without=vicar")
  expect card(tab) == "The Vicar has gone home." and tab.is_visible("9 witnesses to go")
  expect label_of(tab, "C2") == "C2: floor"
  expect square_of(tab, "tariq") == (3, 1) and square_of(tab, "oona") == (5, 4)
  expect arrows(tab)[0] == "west" and label_of(tab, "D2") == "D2: Tariq, faces up, shuffles left"
  for _ in 0..9 { follow_hint(tab) }

  click_door(tab)
  expect tab.is_visible("That was only practice.")
}

test "practice in the last room has no farewell, even with every other room finished" {
  set_time_limit(120s)
  finished = starred_results(List.filled_by(18, i => (i + 1, 99)))
  tab = open_quietly("/?room=18&without=dot", results: finished)
  for _ in 0..9 { follow_hint(tab) }

  click_door(tab)
  turns = tab.texts(css(".turns"))[0].cut(' ').0.to_int() else panic("the turns aren't shown")
  expect ending(tab) == practice_ending(turns)
}

test "a seed's room can be practiced too, and its nosy guests stay nosy" {
  set_time_limit(120s)
  tab = open_quietly("/?seed=s1&crowd=late&without=keith")
  expect tab.is_visible("5 witnesses to go") and label_of(tab, "E2") == "E2: floor"
  expect label_of(tab, "C2").starts_with("C2: Bernie, nosy,")
  expect label_of(tab, "C3").starts_with("C3: Oona, nosy,")
  leave_after(tab, "A2 C2 C5 C4 C3 F4 D4 F3 E3")
  expect ending(tab) == practice_ending(19)
  tab.click("Now with everyone")
  expect tab.address() == "/?seed=s1&crowd=late" and tab.is_visible("6 witnesses to go")
}

test "an address gives the full room if it names no guest there, or one who has to stay" {
  set_time_limit(120s)
  tab = open_quietly("/?room=13&without={each("waiter", "femi", "", "you", "oona")}")
  expect card(tab) == usual_advice and tab.is_visible("3 witnesses to go")
  expect waiter_shown(tab) == "B2 east"
  leave_after(tab, "C1 C3 C5 C4 A4 B4")
  expect tab.count(css(".ending .star")) == 1 and tab.is_visible("Next room")
  expect listed_result(tab) == ("25 turns", 1)
}

test "Rooms and Gatecrash lead to full rooms, even from practice in the same one" {
  tab = open_quietly("/?room=13&without=keith")
  choose_room(tab, "The After-Party")
  expect tab.address() == "/?room=13" and tab.is_visible("3 witnesses to go")

  tab.visit("/?seed=s1&crowd=late&without=keith")
  gatecrash(tab, "s1")
  expect tab.address() == "/?seed=s1&crowd=late" and tab.is_visible("6 witnesses to go")
}

test "sending Keith home begins the room without him" {
  tab = open_quietly("/?room=13")
  expect way_of(tab, "[data-guest='2'] .shuffle") == "east"
  press_each(tab, "up h")
  send_home(tab, "Keith")
  expect tab.address() == "/?room=13&without=keith" and card(tab) == "Keith has gone home."
  expect tab.is_visible("2 witnesses to go") and tab.is_visible("0 turns")
  expect tab.is_disabled("Undo") and tab.count(css("dialog, .footprints")) == 0
  expect ["bernie", "oona", "you"].map(who => square_of(tab, who)) == [(2, 2), (2, 3), (4, 2)]
  expect tab.count(css("[data-person=keith]")) == 0 and waiter_shown(tab) == "B2 east"
  expect arrows(tab) == ["east", "west"]
  tab.back()
  expect tab.address() == "/?room=13" and tab.is_visible("3 witnesses to go")
}

test "only one guest is ever away, and each choice is a visit of its own" {
  tab = open_quietly("/?room=13&without=keith")
  click_each(tab, "C1 C3")
  tab.click("Start over")
  expect tab.texts(css(".roster li")) == ["Bernie", "Oona"]

  send_home(tab, "Bernie")
  expect square_of(tab, "keith") == (1, 3) and label_of(tab, "C3") == "C3: floor"
  expect tab.address() == "/?room=13&without=bernie" and tab.is_disabled("Undo")

  tab.back()
  expect tab.texts(css(".roster li")) == ["Bernie", "Oona"] and card(tab) == "Keith has gone home."
  expect tab.is_visible("0 turns") and tab.is_disabled("Undo")

  send_home(tab, "Everyone stays")
  expect tab.texts(css(".roster li")) == ["Bernie", "Keith", "Oona"]
  expect tab.address() == "/?room=13" and card(tab) == usual_advice
}

test "Everyone stays only closes the list, in a full room" {
  tab = open_quietly("/?room=1")
  click_each(tab, "B4 B3")
  send_home(tab, "Everyone stays")
  expect tab.count(css("dialog")) == 0 and tab.is_visible("2 turns")
  expect tab.texts(css(".roster .pink")) == ["Clive"]
  tab.click("Undo")
  expect tab.is_visible("1 turn")
}

test "choosing the guest who's already away only closes the list" {
  tab = open_quietly("/?room=13&without=keith")
  click_each(tab, "C1")
  send_home(tab, "Keith")
  expect tab.count(css("dialog")) == 0 and square_of(tab, "you") == (2, 0)
  expect card(tab) == "Keith has gone home."
  send_home(tab, "Everyone stays")
  expect tab.is_visible("3 witnesses to go") and tab.is_visible("0 turns")
  expect square_of(tab, "you") == (4, 2)
}

// Opens the list to look, and closes it again.
fn list_warns(tab: BrowserTab) -> Bool {
  tab.click("Send one home")
  warns = tab.has_text(css("dialog"), "will lose this game")
  tab.click("Close")
  warns
}

test "the list warns once there's a game to lose, unless nobody can go" {
  tab = open_quietly("/?room=13")
  expect not list_warns(tab)
  click_each(tab, "C1 C3")
  expect list_warns(tab) and tab.is_visible("5 turns")

  tab.visit("/?room=1")
  click_each(tab, "B4 B3")
  expect not list_warns(tab)
}

test "no choice in the list loses a game without a warning, and the same choice changes nothing" {
  set_time_limit(300s)
  (address, present) = each(
    ("/?room=13", "Everyone stays"),
    ("/?room=13&without=keith", "Keith"),
    ("/?room=13&without=oona", "Everyone stays"),
  )

  // Starting over leaves a game to lose, since it can be undone.
  (keys, has_game) = each(("", false), ("up h", true), ("up z", false), ("up r", true))
  tab = open_quietly(address)
  press_each(tab, keys)
  before = (tab.address(), tab.screen())
  expect list_warns(tab) == has_game
  send_home(tab, present)
  expect (tab.address(), tab.screen()) == before

  send_home(tab, "Bernie")
  expect card(tab) == "Bernie has gone home." and tab.is_disabled("Undo")
}

test "the list has every guest but not the waiter, and says who's away and who has to stay" {
  tab = open_quietly("/?room=13&without=keith")
  tab.click("Send one home")
  expect tab.texts(css(".leavers button")) == ["Bernie", "Keith", "Oona"]
  expect tab.count(css(".leavers button svg")) == 3
  expect tab.texts(css(".leavers [aria-current]")) == ["Keith"]
  expect tab.texts(css(".leavers :disabled")) == ["Oona"]
  expect tab.texts(css(".leavers small")) == ["gone home", "has to stay"]
  expect not tab.has_text(css("dialog"), "Nobody can be spared")
}

test "the list says so if the room needs everyone" {
  tab = open_quietly("/?room=1")
  tab.click("Send one home")
  expect tab.texts(css(".leavers :disabled")) == ["Maureen", "Clive", "Priya"]
  expect tab.has_text(css("dialog"), "Nobody can be spared")
}

test "a guest can be sent home from a seed's room, whatever is in the seed" {
  tab = open_quietly("/?seed=s1&crowd=late")
  send_home(tab, "Keith")
  expect tab.address() == "/?seed=s1&crowd=late&without=keith"
    and label_of(tab, "E2") == "E2: floor"

  tab.visit("/?seed=a%26without%3Ddot%20%23&crowd=heaving")
  tab.click("Send one home")
  absentee = tab.texts(css(".leavers :enabled"))[0]
  tab.click(role(:button, absentee))
  tab.reload()
  expect tab.texts(css("hgroup h2")) == ["“a&without=dot #”"]
  expect card(tab) == "{absentee} has gone home." and tab.is_visible("7 witnesses to go")
}

test "an open list follows Back to a room with fewer guests" {
  tab = open_quietly("/?room=13")
  choose_room(tab, "The Long Goodbye")
  tab.click("Send one home")
  expect tab.count(css(".leavers button")) == 10
  tab.back()
  expect tab.texts(css(".leavers :enabled")) == ["Bernie", "Keith"]
}
