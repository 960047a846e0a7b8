import test_tabs { BrowserTab, css, open_blank_tab, open_tab, wait }
import ./helpers { cell, status }

with test_tabs

fn is_on_comb(tab: BrowserTab) -> Bool { tab.count(css(".target:focus")) == 1 }

fn harvest_by_key(tab: BrowserTab, cells: [Int]) {
  for number in cells {
    tab.press_in(cell(number), "enter")
    wait(3s)
  }
}

test "Try again and Next season lead the keyboard back to the comb" {
  tab = open_tab("/")
  harvest_by_key(tab, [9, 10, 10, 10])
  tab.press("tab")
  expect tab.is_focused("Try again")
  tab.press("enter")
  expect tab.is_focused(cell(10)) and status(tab)[1] == "2 orders to fill in 4 months."
  tab.press("right")
  expect is_on_comb(tab) and not tab.is_focused(cell(10))

  harvest_by_key(tab, [9, 17, 0])
  tab.press_in("Next season", "enter")
  expect is_on_comb(tab) and status(tab)[1] == "3 orders to fill in 5 months."
}

test "after a finger's Try again, no patch is outlined, and the first tap only looks" {
  tab = open_blank_tab()
  tab.add_touch_screen()
  tab.visit("/")

  // An earlier key press mustn't make the page take the finger for a keyboard.
  tab.press_in("Hint", "enter")
  for number in [9, 10, 10, 10] {
    tab.tap(cell(number))
    tab.tap(cell(number))
    wait(3s)
  }

  tab.tap("Try again")
  wait(1s)
  expect tab.count(css(".outline:not(.dashed)")) == 0 and not is_on_comb(tab)
  tab.tap(cell(each(10, 0)))
  wait(3s)
  expect tab.is_disabled("Undo")
  expect tab.count(css(".outline:not(.dashed)")) == 1
}
