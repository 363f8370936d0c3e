// How the page fits its window: a laptop's, a phone's, or the small one that zooming in gives it.
import test_tabs { BoundingBox, BrowserTab, becomes_true, css, open_tab, wait }
import ./helpers/picture { remark }
import ./helpers/player {
  click_door, click_each, leave_after, open_quietly, open_still, press_each,
}

with test_tabs

fn square_width(tab: BrowserTab) -> F64 { tab.bounding_box(css("[data-square=A1] rect")).width }

test "the room can be played on a laptop that's zoomed in, and in a short window" {
  set_time_limit(240s)
  (number, front_square) = each((1, "C4"), (18, "C6"))
  (width, height) = each((546, 272), (455, 227), (360, 300), (844, 340))
  tab = open_quietly("/?room={number}")
  tab.resize(width, height)
  expect square_width(tab) >= 32.0 and not tab.overflows_horizontally(css("html"))
  click_door(tab)
  expect remark(tab).starts_with("You can't leave yet.")
  tab.click(css("[data-square={front_square}]"))
  wait(10s)
  expect tab.is_visible("{front_square}: you")
  tab.click("Hint")
  expect tab.is_visible(css(".pointer"))
  tab.click("Options")
  expect tab.is_visible(css("dialog"))
}

test "a laptop that isn't zoomed in, and an upright phone, give the room the space that they have" {
  (width, height, due) = each((1366, 681, 93.0), (390, 800, 69.0))
  tab = open_quietly("/?room=1")
  tab.resize(width, height)
  expect square_width(tab).round() == due
}

test "the largest and the squarest rooms fit a phone, and a small laptop" {
  (width, height) = each((360, 740), (1280, 720))
  tab = open_tab("/?room={each(12, 13, 18)}")
  tab.resize(width, height)
  expect not tab.overflows_horizontally(css("html"))
  controls = tab.bounding_box(css(".controls"))
  expect controls.y + controls.height <= F64(height)
}

// These are on both sides of each width at which the layout changes, with room for a scroll bar.
const widths = [320, 400, 527, 528, 831, 832, 1366]
const heights = [60, 340, 900]

fn is_within(inner: BoundingBox, outer: BoundingBox) -> Bool {
  inner.x >= outer.x
    and inner.y >= outer.y
    and inner.x + inner.width <= outer.x + outer.width
    and inner.y + inner.height <= outer.y + outer.height
}

// Each of these parts is somewhere that scrolling down gets to, and none covers another.
fn check_reachable(tab: BrowserTab, parts: Str) {
  expect not tab.overflows_horizontally(css("html"))
  page = tab.bounding_box(css("main"))
  boxes = tab.bounding_boxes(css(parts))
  for i, box in boxes {
    expect is_within(box, page) and not boxes[..i].any(other => other.overlaps(box))
  }
}

test "in any window, a square is 32 pixels wide, and the room and the buttons can be reached" {
  set_time_limit(300s)

  // These are the smallest room, the squarest, the largest and one with the longest of titles.
  tab = open_still(
    "/?{each("room=1", "room=13", "room=18", "seed={"w".repeat(40)}&crowd=heaving")}"
  )
  for width in widths {
    for height in heights {
      tab.resize(width, height)
      expect (width, height, min(square_width(tab), 32.0)) == (width, height, 32.0)
      check_reachable(tab, ".board, .remark, button, .masthead, .briefing")
    }
  }
}

test "in any window, the card that ends a game can be reached, and covers no button" {
  set_time_limit(300s)
  tab = open_still("/?room=1")
  if each(true, false) {
    leave_after(tab, "B4 B3 E3 D3 A2 B2")
  } else {
    click_each(tab, "B4 B3 C4 C3")
  }

  expect tab.is_visible(css(".ending"))
  for width in widths {
    for height in heights {
      tab.resize(width, height)
      check_reachable(tab, ".ending, .controls button, .menu button")
      expect not tab.overflows_horizontally(css(".ending"))
    }
  }
}

test "the page doesn't scroll sideways while a card plops into place" {
  set_time_limit(120s)
  tab = open_quietly("/?room=1")
  tab.resize(320, 300)
  click_each(tab, "B4 B3 E3 D3 A2 B2")

  // This doesn't wait for the move, since the card would have landed by then.
  tab.click("The door")
  expect becomes_true(10s, () => tab.count(css(".ending")) == 1)
  expect not tab.overflows_horizontally(css("html"))
}

test "in a small window, each dialog fits, and its last control can be clicked" {
  set_time_limit(300s)
  (width, height) = each((320, 200), (455, 227))
  tab = open_still("/?room=13")
  tab.resize(width, height)
  for (panel, last) in [
    ("Send one home", css("dialog footer button")),
    ("How to play", css("dialog summary")),
    ("Options", css("dialog input[type=checkbox]")),
    ("Rooms", css(".rooms li:last-child a")),
    ("Gatecrash", css("dialog footer button")),
  ] {
    tab.click(panel)
    window = BoundingBox { x: 0.0, y: 0.0, width: F64(width), height: F64(height) }
    expect is_within(tab.bounding_box(css("dialog")), window)
    expect not tab.overflows_horizontally(css("dialog"))
    tab.click(last)
    if tab.is_visible(css("dialog")) { tab.click("Close") }
  }
}

test "Send one home and its longest list fit a phone, and a small laptop" {
  set_time_limit(120s)
  (width, height) = each((320, 640), (360, 740), (1280, 720))
  tab = open_quietly("/?room=18&without=vicar")
  press_each(tab, "up")
  tab.resize(width, height)
  expect not tab.overflows_horizontally(css("html"))
  expect not tab.overflows_horizontally(css(".menu > :first-child"))
  tab.click("Send one home")
  wait(1s)
  expect tab.is_visible(css(".warning")) and not tab.overflows_horizontally(css("dialog"))
  for part in ["dialog", "dialog footer"] {
    box = tab.bounding_box(css(part))
    expect box.x >= 0.0 and box.x + box.width <= F64(width)
    expect box.y >= 0.0 and box.y + box.height <= F64(height)
  }
}
