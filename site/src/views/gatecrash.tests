import clock { FakeClock }
import random
import test_tabs { BrowserTab, css, open_tab, wait }
import ../helpers/picture { arrows, label_of }
import ../helpers/player { click_door, follow_hint, gatecrash, open_quietly, play, press_each }
import ../rules/generator
import ../rules/room { Room }

with test_tabs

// What a screen reader says of each square that isn't bare floor.
fn occupants(tab: BrowserTab, crowd: Crowd) -> List<Text> {
  room = Room { width: crowd.width, height: crowd.height, door: 0, furniture: [] }
  labels = room.squares().map(at => label_of(tab, at.label()))
  labels.filter(label => not label.ends_with(": floor"))
}

// As in generator.tests, this room was recorded from the first version of the page. Here the
// JavaScript makes it, and not native code.
test "a link that's been shared leads to the room that it always has" {
  tab = open_tab(
    each(
      "/?seed=cr%C3%A8me%20br%C3%BBl%C3%A9e%20%F0%9F%8D%B8&crowd=lively",
      "/?room=3&seed=+CR%C3%88ME+Br%C3%BBl%C3%A9e+%F0%9F%8D%B8+",
    )
  )
  expect occupants(tab, :lively) == [
    "A1: doormat",
    "B2: Keith, faces left, shuffles up",
    "C2: Gwen, faces up, shuffles nowhere",
    "D2: The Vicar, faces right, shuffles up",
    "F2: low cat",
    "B3: Femi, faces up, shuffles right",
    "B4: Bernie, faces down, shuffles left",
    "C4: Oona, faces right, shuffles up",
    "E4: tall bookcase",
    "F4: tall lamp",
    "C5: you",
    "F5: low cake",
  ]
}

test "so does a link to a heaving party" {
  expect occupants(open_tab("/?seed=abc&crowd=heaving"), :heaving) == [
    "D1: doormat",
    "G1: low record player",
    "B2: Priya, faces up, shuffles left",
    "C2: tall bookcase",
    "D2: Desmond, faces right, shuffles down",
    "E2: low cat",
    "B3: Dot, faces left, shuffles down",
    "C3: Tariq, faces left, shuffles nowhere",
    "E3: low cake",
    "F3: The Vicar, faces up, shuffles right",
    "C4: Clive, faces left, shuffles down",
    "D4: Maureen, faces left, shuffles up",
    "E4: low punch bowl",
    "F4: Gwen, faces right, shuffles down",
    "F5: you",
  ]
}

test "a late party is the same on every visit, and following the hints earns its star" {
  set_time_limit(120s)
  tab = open_quietly("/")
  gatecrash(tab, "abc", crowd: :late)
  expect tab.address() == "/?seed=abc&crowd=late" and tab.is_visible("6 witnesses to go")
  expect occupants(open_tab(tab.address(), browser: "phone"), :late) == occupants(tab, :late)
  expect occupants(tab, :late) == [
    "A1: doormat",
    "C2: Desmond, faces up, shuffles left",
    "D2: Keith, nosy, faces right, shuffles up",
    "E2: Gwen, nosy, faces up, shuffles right",
    "A3: you",
    "B3: Femi, faces left, shuffles up",
    "C3: Oona, faces down, shuffles nowhere",
    "D3: the waiter, heading right",
    "F3: tall bookcase",
    "D4: Bernie, faces down, shuffles left",
    "E4: low cake",
    "B5: tall lamp",
  ]

  for _ in 0..6 { follow_hint(tab) }

  click_door(tab)
  expect tab.has_text(css(".ending"), "Everybody waved exactly once.")
}

test "a seed's room can be played out, and leads on to another" {
  tab = open_quietly("/?seed=trifle&crowd=cosy")
  play(tab, generator.generate("trifle", :cosy).solution)
  tab.click("Another party")
  expect tab.is_visible("4 witnesses to go") and tab.texts(css("hgroup h2")) != ["“trifle”"]
}

test "the address leads a friend to the same room, whatever is in the seed" {
  tab = open_tab("/")
  gatecrash(tab, " Gin & Tonic #1 + 50% 🍸 ", crowd: :heaving)
  friend = open_tab(tab.address(), browser: "phone")
  expect friend.texts(css("hgroup h2")) == ["“gin & tonic #1 + 50% 🍸”"]
  expect arrows(friend).size == 8 and arrows(friend) == arrows(tab)
  expect occupants(friend, :heaving) == occupants(tab, :heaving)
}

test "a link with no such crowd gets the lively one" {
  tab = open_quietly("/?seed=abc&crowd=nonsense")
  expect occupants(tab, :lively) == occupants(open_quietly("/?seed=abc&crowd=lively"), :lively)
  expect_labels(tab, "E1: you, B3: Gwen")
}

test "typing the seed of the room that you're in starts it over, which can be undone" {
  tab = open_quietly("/?seed=abc&crowd=lively")
  press_each(tab, "s s")
  expect tab.is_visible("2 turns")
  gatecrash(tab, "ABC", crowd: :lively)
  wait(10s)
  expect tab.address() == "/?seed=abc&crowd=lively" and tab.is_visible("0 turns")
  tab.click("Undo")
  expect tab.is_visible("2 turns")
}

const noon_on_8_january_2027 = 1_799_409_600_000

test "today's date is a seed" with Clock = FakeClock { ms: noon_on_8_january_2027 } {
  tab = open_quietly("/?room=1")
  tab.click("Gatecrash")
  tab.click("Today's date")
  tab.click("Let yourself in")
  expect tab.address() == "/?seed=2027-01-08&crowd=lively"
  expect_labels(tab, "E2: Femi, C5: you")
}

test "a blank seed is refused, and keys in the dialog don't reach the game" {
  tab = open_tab("/")
  tab.click("Gatecrash")
  tab.press("right")
  tab.press_in("Seed", "w")
  tab.type("Seed", "  ")
  expect tab.is_disabled("Let yourself in")
  tab.click("Close")
  expect tab.is_visible("0 turns")
  tab.press("right")
  expect tab.is_visible("1 turn")
}

test "the same words make the same party, when a phone has curled the apostrophe" {
  tab = open_quietly("/")
  gatecrash(tab, "Nan’s trifle")
  expect occupants(tab, :lively) == occupants(open_tab("/?seed=nan's+trifle"), :lively)
}

// The ways that a keyboard, a phone or a pasted message may write a character.
fn spellings(plain: Char) -> List<Text> {
  match plain {
    ' ' => [" ", "  ", "\u{a0}", "\u{3000}"]
    '\'' => ["'", "‘", "’"]
    '"' => ["\"", "“", "”"]
    'è' => ["è", "È", "e\u{300}", "E\u{300}"]
    else => ["{plain}", "{plain}".upper_ascii()]
  }
}

test "however the words are typed, they lead to one address" {
  set_time_limit(120s)
  words = `nan's "best" crème`
  tab = open_quietly("/?seed=flan&crowd=cosy")
  var rng = random.new(1)
  for _ in 0..20 {
    var typed = ""
    for plain in words.chars {
      typed.add(rng.choice(spellings(plain)) else panic("it has no spelling"))
    }

    gatecrash(tab, typed)
    expect tab.address() == "/?seed=nan%27s%20%22best%22%20cr%C3%A8me&crowd=cosy"
  }
}

test "German and French quotes, a sharp s and a Turkish capital make no other party" {
  set_time_limit(120s)
  (ways, seed, labels) = each(
    ("\"Hallo\" „Hallo“ «hallo»", "%22hallo%22", "C2: Dot, A5: you"),
    ("'hallo' ‚hallo‘", "%27hallo%27", "F4: you"),
    ("Straße STRASSE", "strasse", "B2: Dot, A3: you"),
    ("İstanbul istanbul", "istanbul", "D2: Priya, B4: you"),
  )
  tab = open_quietly("/")
  for typed in ways.words() {
    gatecrash(tab, typed)
    expect tab.address() == "/?seed={seed}&crowd=lively"
    expect_labels(tab, labels)
  }
}

test "a link with such characters in it keeps the room that it had" {
  (seed, labels) = each(("straße", "B2: Keith, A5: you"), ("«hallo»", "B2: Gwen, A4: you"))
  expect_labels(open_quietly("/?seed={seed}&crowd=lively"), labels)
}

// Takes the beginnings of squares' labels, such as "C2: Dot, A5: you".
fn expect_labels(tab: BrowserTab, labels: Str) {
  for label in labels.split_text(", ") {
    expect label_of(tab, label.first_bytes(2)).starts_with(label)
  }
}
