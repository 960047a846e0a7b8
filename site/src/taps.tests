// A finger is on the screen for a moment, and the page can change under it.
import test_tabs { BrowserTab, css, open_blank_tab, wait }
import ./helpers { diary_key, status }

with test_tabs

fn store_moves(tab: BrowserTab, moves: Str) {
  tab.store(:unsent, diary_key, "\{\"entries\":\{\"1\":\{\"moves\":[{moves}]}}}")
}

fn open_on_touch_screen(moves: Str) -> BrowserTab {
  tab = open_blank_tab()
  tab.add_touch_screen()
  tab.visit("/")
  store_moves(tab, moves)
  tab.reload()
  tab
}

test "a finger that comes down on the card, and lifts from the comb, harvests nothing" {
  tab = open_on_touch_screen("9,10,10,10")
  tab.finger_down(css(".ending"), 60.0, 20.0)
  tab.press("r")
  tab.finger_up()
  wait(3s)
  expect status(tab)[1] == "2 orders to fill in 4 months."
}
