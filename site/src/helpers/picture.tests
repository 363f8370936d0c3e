// Reads the page back, for the page tests. Nothing here changes it.
import test_tabs { BrowserTab, css }
import ../rules/grid { Square }
import ../rules/party { Party }
import ../story/cast

// The column and row that someone is drawn on, counting from 0.
pub fn square_of(tab: BrowserTab, person: Str) -> (Int, Int)? {
  square_under(tab, "[data-person={person}]")
}

pub fn square_under(tab: BrowserTab, selector: Str) -> (Int, Int)? {
  transform = try tab.attribute(css(selector), "transform")
  (x, y) = (try (try transform.strip_prefix("translate(")).strip_suffix(")")).cut(' ')
  ((try x.to_int()) / 100, (try (try y).to_int()) / 94)
}

pub fn is_pink(tab: BrowserTab, person: Str) -> Bool {
  tab.count(css("[data-person={person}] .pink")) == 1
}

pub fn arrows(tab: BrowserTab) -> List<Text> {
  List.filled_by(tab.count(css(".marks")), i => way_of(tab, "[data-guest='{i}'] .shuffle"))
}

// The way that a mark is turned, which its label has to agree with. An arrow is drawn pointing up
// and then turned clockwise, as art/marks.tests confirms from screenshots.
pub fn way_of(tab: BrowserTab, mark: Str) -> Text {
  transform = tab.attribute(css(mark), "transform") else return "missing"
  way = match transform.cut_text("rotate(").1 else "" {
    "0)" => "north"
    "90)" => "east"
    "180)" => "south"
    "270)" => "west"
    "" => "nowhere"
    else => "askew"
  }

  expect tab.attribute(css(mark), "data-way") == way
  way
}

pub fn remark(tab: BrowserTab) -> Text { tab.texts(css(".remark")).join("") }

// Where the waiter is drawn and the way that his mark is turned, as in "B2 east".
pub fn waiter_shown(tab: BrowserTab) -> Text? {
  if tab.count(css(".tray")) == 0 { return none }
  (x, y) = try square_of(tab, "waiter")
  way = way_of(tab, ".heading")
  expect square_under(tab, ".route") == (x, y) and not is_pink(tab, "waiter")
  expect tab.attribute(css("[data-person=waiter] .figure"), "data-facing") == way
  "{Square(x, y).label()} {way}"
}

// What a screen reader says of a square.
pub fn label_of(tab: BrowserTab, square: Str) -> Text { tab.name_of(css("[data-square={square}]")) }

// The picture has to show everyone where and how this party has them.
pub fn check_picture(tab: BrowserTab, party: Party) {
  expect square_of(tab, "you") == (party.you.x, party.you.y)
  expect tab.is_visible(css(".ending")) == (party.status != :mingling)
  expect waiter_shown(tab) == party.waiter.map(it => "{it.at.label()} {it.heading.name}")
  if party.status != :mingling { return }

  expect arrows(tab) == party.guests.map(guest => "{party.shuffle(guest)?.name else "nowhere"}")
  for i, guest in party.guests {
    who = cast.guest(party, i).name
    expect square_of(tab, who) == (guest.at.x, guest.at.y) and is_pink(tab, who) == guest.is_pink
    expect tab.attribute(css("[data-person={who}] .figure"), "data-gaze") == guest.facing.name
    expect (tab.count(css("[data-person={who}] .opera-glasses")) == 1) == guest.is_nosy
    expect square_under(tab, "[data-guest='{i}']") == (guest.at.x, guest.at.y)

    favored = guest.facing.turned(guest.favors)
    dotted = "[data-guest='{i}'] .blocked"
    if party.guest_at(guest.at.next(favored)) is none
        and party.waiter?.at != guest.at.next(favored) {
      expect tab.count(css(dotted)) == 0
    } else {
      expect way_of(tab, dotted) == favored.name
    }
  }
}
