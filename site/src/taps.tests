// A finger is on the screen for a moment, and the page can change under it.
import test_tabs { BrowserTab, css, open_blank_tab, wait }
import ./helpers { cell, diary_key, status }

with test_tabs

fn store_moves(tab: BrowserTab, moves: Str) {
  tab.store(:unsent, diary_key, "\{\"entries\":\{\"1\":\{\"moves\":[{moves}]}}}")
}

fn open_on_touch_screen(moves: Str) -> BrowserTab {
  tab = open_blank_tab()
  tab.add_touch_screen()
  tab.visit("/")
  store_moves(tab, moves)
  tab.reload()
  tab
}

test "if the game changes while a finger is down, lifting it only looks" {
  set_time_limit(3m)

  // The finger comes down on the lost game's card, or on the patch that the look ahead shows.
  moves = each("9,10,10,10", "9")
  is_by_key = each(false, true)
  tab = open_on_touch_screen(moves)
  if moves == "9" {
    tab.tap(cell(15))
    expect tab.texts(css(".forecast h2")) == ["If you take 4 heather"]
    tab.finger_down(css(".board"), -52.0, 0.0)
  } else {
    tab.finger_down(css(".ending"), 60.0, 20.0)
  }

  if is_by_key { tab.press("r") } else { store_moves(tab, "") }
  tab.finger_up()
  wait(3s)
  expect status(tab)[1] == "2 orders to fill in 4 months."
  expect tab.texts(css(".forecast h2")) == ["If you take 4 lime"]
}
