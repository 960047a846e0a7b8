import json
import test_tabs { BrowserTab, css, open_tab, wait }
import ./diaries { entry }
import ./helpers { Scene, at_each_control, cell, enter_scene, open_game, saved_text, status }

with test_tabs

fn is_on_comb(tab: BrowserTab) -> Bool { tab.count(css(".target:focus")) == 1 }

fn harvest_by_key(tab: BrowserTab, cells: [Int]) {
  for number in cells {
    tab.press_in(cell(number), "enter")
    wait(3s)
  }
}

test "Try again and Next season lead the keyboard back to the comb" {
  tab = open_tab("/")
  harvest_by_key(tab, [9, 10, 10, 10])
  tab.press("tab")
  expect tab.is_focused("Try again")
  tab.press("enter")
  expect tab.is_focused(cell(10)) and status(tab)[1] == "2 orders to fill in 4 months."
  tab.press("right")
  expect is_on_comb(tab) and not tab.is_focused(cell(10))

  harvest_by_key(tab, [9, 17, 0])
  tab.press_in("Next season", "enter")
  expect is_on_comb(tab) and status(tab)[1] == "3 orders to fill in 5 months."
}

test "a key that puts the card away leaves the focus on a cell, which harvests nothing" {
  set_time_limit(2m)
  tab = open_tab("/")
  harvest_by_key(tab, [9, 10, 10, 10])
  expect tab.is_focused(css(".ending"))
  tab.press("escape")
  expect tab.count(css(".ending")) == 0 and tab.is_focused(cell(10))
  (screen, saved) = (tab.screen(), saved_text(tab))
  for _ in 0..2 { tab.press("enter") }
  wait(3s)
  expect tab.screen() == screen and saved_text(tab) == saved

  tab.press("u")
  tab.press("enter")
  wait(3s)
  expect tab.is_focused(css(".ending"))
  tab.press_in("See the comb", "enter")
  expect tab.count(css(".ending")) == 0 and tab.is_focused(cell(10))
  tab.reload()
  expect tab.is_visible("The blossom is over")
}

test "after a finger's Try again, no patch is outlined, and the first tap only looks" {
  tab = open_game(has_touch_screen: true)

  // An earlier key press mustn't make the page take the finger for a keyboard.
  tab.press_in("Hint", "enter")
  for number in [9, 10, 10, 10] {
    tab.tap(cell(number))
    tab.tap(cell(number))
    wait(3s)
  }

  tab.tap("Try again")
  wait(1s)
  expect tab.count(css(".outline:not(.dashed)")) == 0 and not is_on_comb(tab)
  tab.tap(cell(each(10, 0)))
  wait(3s)
  expect tab.is_disabled("Undo")
  expect tab.count(css(".outline:not(.dashed)")) == 1
}

// Season 2 is lost, so Next season leads from one card to another. Otherwise it leads to a comb.
const next_is_lost = [entry("2", moves: [0, 0, 0, 0, 0])]
const next_is_begun = [entry("2", moves: [5])]

// Holds a key down for a while, on the control that has the focus.
fn expect_place_kept(tab: BrowserTab, key: Str) {
  control = tab.name_of(css(":focus"))
  is_cell = is_on_comb(tab)
  is_in_answer = tab.count(css(".answer")) == 1

  // The Hint button's label can change, and a toast gives the focus back to it, as the stop before.
  hint = css(".buttons > :last-child")
  may_be_on_hint = tab.is_focused(hint) or control == "Dismiss"
  saved = saved_text(tab) else ""
  tab.key_down(key)
  wait(1s)
  tab.key_repeat(key)
  tab.key_up(key)
  wait(3s)

  // Only a press on a cell may harvest.
  if not is_cell { expect moves_in(saved_text(tab) else "") <= moves_in(saved) }

  expect tab.count(css(":focus:not(:disabled)")) == 1
  if is_in_answer {
    expect tab.is_focused("Show the answer")
    return
  }

  if tab.name_of(css(":focus")) == control or tab.count(css("dialog :focus")) == 1 { return }
  if may_be_on_hint and tab.is_focused(hint) { return }
  expect if tab.count(css(".ending")) == 1 {
    tab.is_focused(css(".ending"))
  } else {
    is_on_comb(tab)
  }
}

fn moves_in(saved: Str) -> Int {
  var moves = 0
  for entry in json.parse(saved).at("entries").entries() {
    moves += entry.value.at("moves").items().count()
  }

  moves
}

test "after any key on any control, the focus is still there, or is on the comb or its card" {
  set_time_limit(4m)
  scene = Scene.all[each(0..Scene.all.size)]
  tab = open_tab("/")
  tab.set_frame_rate(4)
  keys: List<Text> = if scene is :seasons | :help | :answer {
    ["enter", "escape"]
  } else {
    ["enter", "space", "escape", "u", "r"]
  }

  for key in keys {
    at_each_control(tab, scene, next_is_begun, () => expect_place_kept(tab, key))
  }
}

test "if Next season leads to one that has ended, its card gets the focus" {
  tab = open_tab("/")
  enter_scene(tab, :won_blue, next_is_lost)
  tab.press_in("Next season", "enter")
  expect tab.is_visible("The blossom is over") and tab.is_focused(css(".ending"))
}

test "a season that's picked by key gets the focus, and a dialog that's only closed gives it back" {
  tab = open_tab("/?season=12")
  tab.press_in("Seasons", "enter")
  tab.press("escape")
  expect tab.is_focused("Seasons")
  tab.focus(cell(59))
  if each(false, true) { tab.click("Seasons") } else { tab.press("s") }
  tab.press_in("5. Snail Lane", "enter")
  expect is_on_comb(tab) and tab.is_disabled("Undo")
}

test "a toast that has nowhere to give the focus back to sends it to the comb" {
  tab = open_tab("/?season=13")
  tab.press("shift+tab")
  expect tab.is_focused("Dismiss")
  tab.press(each("enter", "space", "escape"))
  expect tab.count(css(".toast")) == 0 and is_on_comb(tab)
}

test "a mouse's click never sends the focus to the comb" {
  (scene, control) = each<(Scene, Text)>(
    (:begun, "Undo"),
    (:begun, "Start over"),
    (:lost, "Try again"),
    (:lost, "See the comb"),
    (:won_blue, "Next season"),
    (:seasons, "5. Snail Lane"),
    (:seasons, "Close"),
    (:bad_link, "Dismiss"),
  )
  tab = open_tab("/")
  enter_scene(tab, scene, next_is_begun)
  for _ in 0..2 { tab.press("tab") }
  tab.click(control)
  expect not is_on_comb(tab)
}
