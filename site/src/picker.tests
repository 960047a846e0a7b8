import test_tabs { BrowserTab, css, open_tab, role, wait }
import ./helpers { cell, drawn_honey, harvest, status }

with test_tabs

fn title(tab: BrowserTab) -> List<Text> { tab.texts(css(".kicker, .heading h2")) }

test "each season keeps its own game, through a switch, Back and a reload" {
  tab = open_tab("/")
  harvest(tab, [3])
  tab.click("Seasons")
  tab.click("5. Snail Lane")
  expect title(tab) == ["Season 5 of 12", "Snail Lane"] and tab.count(role(:dialog)) == 0
  expect drawn_honey(tab) == "lcclhlchhlcclchlhh"
  harvest(tab, [1])
  tab.reload()
  expect drawn_honey(tab) == "llhlchhllchlhhllll"
  tab.back()
  expect title(tab)[0] == "Season 1 of 12" and drawn_honey(tab) == "ccccllclclhllhlhhl"
  tab.click("Undo")
  expect drawn_honey(tab) == "ccchchclclhllhlhhl"
}

test "leaving a large comb in the middle of a harvest leaves nothing of it behind" {
  tab = open_tab("/")
  tab.click("Seasons")
  tab.click("12. The Queen’s Table")
  tab.click(cell(59))
  tab.back()
  expect tab.count(css(".sprite")) == 0 and drawn_honey(tab) == "ccchchclclhllhlhhl"
  expect tab.count(css(".target[tabindex='0']")) == 1
}

test "a win earns a rosette, and the next visit opens the next season" {
  tab = open_tab("/")
  harvest(tab, [9, 17, 0])
  tab.visit("/")
  expect title(tab)[0] == "Season 2 of 12"
  tab.click("Seasons")
  expect tab.count(css(".picker .prize")) == 1 and tab.count(css("li:first-child .prize.gold")) == 1
}

test "a wild comb's address gives a friend the same comb" {
  tab = open_tab("/")
  tab.click("Seasons")
  tab.click("Fiendish")
  expect title(tab)[1] == "A Fiendish Swarm" and status(tab)[1] == "3 orders to fill in 7 months."
  friend = open_tab(tab.address(), browser: "friend")
  expect friend.screen() == tab.screen() and drawn_honey(friend) == drawn_honey(tab)
}

test "the comb of the day changes with the day" {
  tab = open_tab("/")
  tab.click("Seasons")
  tab.click("Play today’s")
  expect title(tab) == ["Comb of the day", "1 March 2027"]
  first = drawn_honey(tab)
  wait(24h)
  tab.click("Seasons")
  tab.click("Play today’s")
  expect title(tab)[1] == "2 March 2027" and drawn_honey(tab) != first
}

test "a link to no season says so, and opens one" {
  tab = open_tab("/?season=13")
  expect tab.is_visible("That link doesn’t lead to a season, so here’s another.")
  expect title(tab)[0] == "Season 1 of 12"
}
