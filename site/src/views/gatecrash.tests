import test_tabs { css, open_tab }
import ../helpers { arrows, open_quietly, play }
import ../rules/generator

with test_tabs

test "a seed's room can be played out, and leads on to another" {
  tab = open_quietly("/?seed=trifle&crowd=cosy")
  play(tab, generator.generate("trifle", :cosy).solution)
  tab.click("Another party")
  expect tab.is_visible("4 witnesses to go") and tab.texts(css("hgroup h2")) != ["“trifle”"]
}

test "the address leads a friend to the same room, whatever is in the seed" {
  tab = open_tab("/")
  tab.click("Gatecrash")
  tab.type("Seed", " Gin & Tonic #1 + 50% 🍸 ")
  tab.type("Crowd", "Heaving, with 8 guests")
  tab.click("Let yourself in")
  friend = open_tab(tab.address(), browser: "phone")
  expect friend.texts(css("hgroup h2")) == ["“gin & tonic #1 + 50% 🍸”"]
  expect arrows(friend).size == 8 and arrows(friend) == arrows(tab)
}

test "a blank seed is refused, and keys in the dialog don't reach the game" {
  tab = open_tab("/")
  tab.click("Gatecrash")
  tab.press("right")
  tab.press_in("Seed", "w")
  tab.type("Seed", "  ")
  expect tab.is_disabled("Let yourself in")
  tab.click("Close")
  expect tab.is_visible("0 turns")
  tab.press("right")
  expect tab.is_visible("1 turn")
}
