// The page in small windows, which is also what zooming in gives it.
import test_tabs { BrowserTab, css, wait }
import ./helpers { open_quietly, remark }

with test_tabs

fn square_width(tab: BrowserTab) -> F64 { tab.bounding_box(css("[data-square=A1] rect")).width }

test "the room can be played on a laptop that's zoomed in, and in a short window" {
  set_time_limit(240s)
  (number, front_square) = each((1, "C4"), (18, "C6"))
  (width, height) = each((546, 272), (455, 227), (360, 300), (844, 340))
  tab = open_quietly("/?room={number}")
  tab.resize(width, height)
  expect square_width(tab) >= 32.0 and not tab.overflows_horizontally(css("html"))
  tab.click("The door")
  wait(10s)
  expect remark(tab).starts_with("You can't leave yet.")
  tab.click(css("[data-square={front_square}]"))
  wait(10s)
  expect tab.is_visible("{front_square}: you")
  tab.click("Hint")
  expect tab.is_visible(css(".pointer"))
  tab.click("Options")
  expect tab.is_visible(css("dialog"))
}

test "a laptop that isn't zoomed in, and an upright phone, give the room the space that they have" {
  (width, height, due) = each((1366, 681, 93.0), (390, 800, 69.0))
  tab = open_quietly("/?room=1")
  tab.resize(width, height)
  expect square_width(tab).round() == due
}
