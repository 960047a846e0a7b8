import test_tabs { css, open_tab, wait }
import ./geometry
import ./helpers { drawn_honey, harvest, status }
import ./shapes { Shape }

with test_tabs

test "a hint outlines the next patch, and goes when a harvest is made" {
  tab = open_tab("/")
  tab.click("Hint")
  expect status(tab)
    == ["Try the 4 lime with the dashed outline.", "From here, the orders take 3 more harvests."]
  expect tab.attribute(css(".dashed .shadow"), "d")
    == geometry.outline(Shape.small_star.frame(), [9, 11, 12, 14])
  harvest(tab, [7])
  expect tab.count(css(".dashed")) == 0 and status(tab)[1] == "2 orders to fill in 3 months."
}

test "at a dead end, a hint offers to go back to the last month that had a way" {
  tab = open_tab("/")
  harvest(tab, [9, 10, 10])
  tab.double_click("Hint")
  expect status(tab) == [
    "The orders can’t all be filled from here.",
    "There was still a way before the harvest in June.",
  ]
  tab.click("Back to June")
  expect drawn_honey(tab) == "ccchchclchllhllhhl"
}

test "following the hints wins, even after a harvest that wasn't in the plan" {
  tab = open_tab("/?season=6")
  harvest(tab, [5])
  for _ in 0..5 {
    tab.click("Hint")
    tab.focus(css(".target[aria-label$=hinted]:nth-child(1 of [aria-label$=hinted])"))
    tab.press("enter")
    wait(3s)
  }

  expect status(tab)[1] == "Every order is filled." and tab.is_disabled("Hint")
}
