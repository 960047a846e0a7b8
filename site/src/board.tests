import test_tabs { BrowserTab, css, open_tab, wait }
import ./geometry
import ./shapes { Shape }
import ./helpers { cell, drawn_honey, harvest, open_game, status }

with test_tabs

fn forecast_words(tab: BrowserTab) -> List<Text> { tab.texts(css(".forecast h2, .prospect")) }

test "pointing at a patch shows the comb that harvesting it would leave" {
  tab = open_tab("/")
  tab.hover(cell(5))
  expect forecast_words(tab) == ["If you take 2 heather", "Fills no order. Ready next: 4 lime."]
  expect drawn_honey(tab, picture: ".forecast") == "ccccllclclhllhlhhl"
  expect drawn_honey(tab) == "ccchchclclhllhlhhl"
  expect tab.attribute(css(".outline .shadow"), "d")
    == geometry.outline(Shape.small_star.frame(), [5, 3])
  expect tab.texts(css(".forecast .fits .size")) == ["4"]

  tab.hover(cell(9))
  expect forecast_words(tab) == ["If you take 4 lime", "Fills an order."]

  // That leaves another 4 lime, but no order that wants it.
  expect tab.count(css(".forecast .fits")) == 0
  tab.hover(css("h1"))
  expect forecast_words(tab) == ["Look ahead"] and tab.count(css(".outline")) == 0
}

test "the forecast says when a harvest would win, or would end the season" {
  tab = open_tab("/")
  harvest(tab, [9, 17, 7])
  tab.hover(cell(0))
  expect forecast_words(tab) == ["If you take 5 clover", "That fills the last order!"]
  tab.hover(cell(7))
  expect forecast_words(tab)[1] == "Fills no order. The season ends."
}

test "a finger's first tap on a patch only looks, and its second harvests" {
  tab = open_game(has_touch_screen: true)
  tab.tap(cell(0))
  tab.tap(cell(9))
  expect forecast_words(tab)[0] == "If you take 4 lime" and tab.is_disabled("Undo")
  tab.tap(cell(12))
  wait(3s)
  expect status(tab)[0] == "4 lime fills an order!" and forecast_words(tab) == ["Look ahead"]
  tab.tap(cell(12))
  expect status(tab)[1] == "1 order to fill in 3 months."
}

test "the arrow keys hop over the queen, and Enter harvests once even if it's held" {
  tab = open_tab("/")
  tab.focus(cell(0))
  tab.press("left")
  expect tab.is_focused("4 lime, row 3, cell 2") and forecast_words(tab)[0] == "If you take 4 lime"
  tab.key_down("enter")
  wait(3s)
  tab.key_repeat("enter")
  tab.key_up("enter")
  expect status(tab) == ["4 lime fills an order!", "1 order to fill in 3 months."]
  expect tab.is_focused("4 heather, row 3, cell 2")
}

test "Enter doesn't take one patch while the look ahead shows another" {
  tab = open_tab("/")
  harvest(tab, [3])
  tab.hover(cell(9))
  expect forecast_words(tab)[0] == "If you take 4 lime"
  tab.press("enter")
  expect status(tab)[1] == "2 orders to fill in 3 months."
  expect forecast_words(tab)[0] == "If you take 6 clover"
}

type Gesture = point_at_lime | point_away | click_heather | arrow_key | undo_key

fn make(tab: BrowserTab, gesture: Gesture) {
  match gesture {
    :point_at_lime => tab.hover(cell(9))
    :point_away => tab.hover(css("h1"))
    :click_heather => harvest(tab, [3])
    :arrow_key => tab.press("right")
    :undo_key => tab.press("u")
  }
}

// Says whether the key harvested.
fn takes_what_was_shown(tab: BrowserTab, key: Str) -> Bool {
  (shown, before) = (drawn_honey(tab, picture: ".forecast"), status(tab))
  tab.press(key)
  wait(3s)
  if status(tab) == before { return false }
  expect drawn_honey(tab) == shown
  true
}

test "after any mix of mouse and keys, a key harvests what the look ahead showed, by its second press" {
  set_time_limit(4m)
  key = each("enter", "space")
  tab = open_tab("/")
  tab.set_frame_rate(4)
  for first in Gesture.all {
    for second in Gesture.all {
      tab.press("r")
      tab.hover(css("h1"))
      tab.focus("Hint")
      tab.focus(cell(7))
      make(tab, first)
      make(tab, second)
      expect takes_what_was_shown(tab, key) or takes_what_was_shown(tab, key)
    }
  }
}

test "a double click is one harvest, with or without the animation" {
  tab = open_tab("/")
  tab.set_reduced_motion(each(false, true))
  tab.double_click(cell(9))
  wait(3s)
  expect status(tab) == ["4 lime fills an order!", "1 order to fill in 3 months."]
}

test "Undo in the middle of the animation puts the comb straight back" {
  tab = open_tab("/")
  tab.click(cell(9))
  wait(300ms)
  expect tab.count(css(".sprite")) == 18 + 4
  tab.click("Undo")
  expect tab.count(css(".sprite")) == 0 and drawn_honey(tab) == "ccchchclclhllhlhhl"
  harvest(tab, [3])
  expect drawn_honey(tab) == "ccccllclclhllhlhhl"
}

test "the arrows point inward, and only those behind the aimed patch stay bright" {
  tab = open_tab("/")
  expect tab.count(css(".arrow.idle")) == 0

  // This patch is the inner cell of a path of two, and the whole of a path of one.
  tab.hover(cell(3))
  expect tab.count(css(".arrow:not(.idle)")) == 3

  // This is the outer cell of the path that runs in from the southwest.
  tab.hover(cell(7))
  expect tab.attribute(css(".arrow:not(.idle)"), "transform")
    == "translate(-65.0 112.5) rotate(-60)"
}

test "in the animation, the bees bring this month's blossom, and the harvest flies to its own jar" {
  tab = open_tab("/")
  tab.click(cell(9))
  wait(520ms)
  expect tab.count(css(".gate .lime")) == 12
  expect tab.count(css(".sprite .heather")) == 6 and tab.count(css(".sprite .lime")) == 6 + 4
  jar = tab.bounding_box(css("#jar-1 .mouth"))
  expect tab.bounding_boxes(css(".sprite .lime")).count(drop => drop.overlaps(jar)) == 4
}

test "a harvest that fits no order drains away in its own color" {
  tab = open_tab("/")
  tab.click(cell(3))
  wait(100ms)
  expect tab.count(css(".sprite .heather")) == 6 and tab.count(css(".sprite .lime")) == 6 + 2
}

test "Enter harvests nothing while Ctrl or Alt is down" {
  tab = open_tab("/")
  tab.press_in(cell(9), each("ctrl+enter", "alt+enter"))
  wait(3s)
  expect status(tab)[1] == "2 orders to fill in 4 months."
  tab.press("enter")
  expect status(tab)[1] == "1 order to fill in 3 months."
}
