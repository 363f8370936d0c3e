// Reads the page back, for the page tests. Nothing here changes it.
import test_tabs { BrowserTab, css }
import ../rules/grid { Square }

// The column and row that someone is drawn on, counting from 0.
pub fn square_of(tab: BrowserTab, person: Str) -> (Int, Int)? {
  square_under(tab, "[data-person={person}]")
}

pub fn square_under(tab: BrowserTab, selector: Str) -> (Int, Int)? {
  transform = try tab.attribute(css(selector), "transform")
  (x, y) = (try (try transform.strip_prefix("translate(")).strip_suffix(")")).cut(' ')
  ((try x.to_int()) / 100, (try (try y).to_int()) / 94)
}

pub fn is_pink(tab: BrowserTab, person: Str) -> Bool {
  tab.count(css("[data-person={person}] .pink")) == 1
}

pub fn arrows(tab: BrowserTab) -> List<Text> {
  List.filled_by(tab.count(css(".marks")), i => way_of(tab, "[data-guest='{i}'] .shuffle"))
}

// The way that a mark is turned, which its label has to agree with. An arrow is drawn pointing up
// and then turned clockwise, as art/marks.tests confirms from screenshots.
pub fn way_of(tab: BrowserTab, mark: Str) -> Text {
  transform = tab.attribute(css(mark), "transform") else return "missing"
  way = match transform.cut_text("rotate(").1 else "" {
    "0)" => "north"
    "90)" => "east"
    "180)" => "south"
    "270)" => "west"
    "" => "nowhere"
    else => "askew"
  }

  expect tab.attribute(css(mark), "data-way") == way
  way
}

pub fn remark(tab: BrowserTab) -> Text { tab.texts(css(".remark")).join("") }

// Where the waiter is drawn and the way that his mark is turned, as in "B2 east".
pub fn waiter_shown(tab: BrowserTab) -> Text? {
  if tab.count(css(".tray")) == 0 { return none }
  (x, y) = try square_of(tab, "waiter")
  way = way_of(tab, ".heading")
  expect square_under(tab, ".route") == (x, y) and not is_pink(tab, "waiter")
  expect tab.attribute(css("[data-person=waiter] .figure"), "data-facing") == way
  "{Square(x, y).label()} {way}"
}

// What a screen reader says of a square.
pub fn label_of(tab: BrowserTab, square: Str) -> Text { tab.name_of(css("[data-square={square}]")) }
