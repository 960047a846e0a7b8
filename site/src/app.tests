// These play the first season. Its paths, from the east and clockwise, start out as
// cc c, hc h, cl c, lh l, lh l and hh l.
import test_tabs { css, open_tab }
import ./helpers { drawn_honey, harvest, saved_text, status }

with test_tabs

test "the first screen shows the comb, its patches' sizes, the calendar and the orders" {
  tab = open_tab("/")
  expect drawn_honey(tab) == "ccchchclclhllhlhhl"
  expect tab.texts(css(".board .size")) == ["4", "2", "2", "4", "2"]
  expect tab.texts(css(".board .lime.fits .size")) == ["4"] and tab.count(css(".board .fits")) == 1
  expect tab.count(css(".board .arrow")) == 18
  expect tab.texts(css(".calendar .month")) == ["May", "Jun", "Jul", "Aug"]
  expect tab.texts(css(".calendar .blossom")) == ["Lime", "Clover", "Heather", "Clover"]
  expect tab.texts(css(".par")) == ["Finish in July for a gold rosette."]
  expect tab.texts(css(".orders strong")) == ["5 clover", "4 lime"]
  expect tab.texts(css(".jar text")) == ["5", "4"]
  expect status(tab)[1] == "2 orders to fill in 4 months."
}

test "a season opens by asking for a patch that fits only if one does" {
  set_time_limit(2m)
  tab = open_tab("/?season=1")
  expect status(tab)[0] == "Harvest a patch that’s exactly the size of an order."
  for season in List.filled_by(11, index => "{index + 2}") + ["2027-03-01", "gentle-1"] {
    tab.visit("/?season={season}")
    expect tab.count(css(".board .fits")) == 0
    expect status(tab)[0] == "Nothing fits yet. Harvest to merge patches."
  }
}

test "a harvest takes the patch, packs the rest inward and refills with the marked blossom" {
  tab = open_tab("/")
  expect tab.texts(css(".calendar [aria-current] .blossom")) == ["Lime"]
  expect tab.count(css(".gate .lime")) == 12
  harvest(tab, [3])
  expect drawn_honey(tab) == "ccccllclclhllhlhhl"
  expect status(tab)
    == ["2 heather fits no open order, so the bees keep it.", "2 orders to fill in 3 months."]
  expect tab.texts(css(".calendar small")) == ["Took 2 heather", "Next refill"]
  expect tab.texts(css(".calendar [aria-current] .blossom")) == ["Clover"]
  expect tab.count(css(".gate .clover")) == 12
  expect tab.count(css(".in-flower.clover")) > 0 and tab.count(css(".in-flower:not(.clover)")) == 0
}

test "exact harvests fill their jars, and the last one wins" {
  tab = open_tab("/")
  harvest(tab, [12])
  expect status(tab) == ["4 lime fills an order!", "1 order to fill in 3 months."]
  expect tab.texts(css(".orders small")) == ["To fill", "Filled in May"]
  expect tab.texts(css(".orders .filled strong")) == ["4 lime"]
  harvest(tab, [17, 0])
  expect tab.texts(css(".orders small")) == ["Filled in Jul", "Filled in May"]
  expect status(tab) == ["5 clover fills an order!", "Every order is filled."]
}

test "the page warns when the months can't cover the orders, and then the season ends" {
  tab = open_tab("/")
  harvest(tab, [7, 7])
  expect tab.count(css(".urgent")) == 0
  harvest(tab, [7])
  expect tab.texts(css(".urgent"))
    == ["1 month can’t fill 2 orders. Undo a harvest, or start over."]
  harvest(tab, [7])
  expect status(tab)[1] == "The season is over, with 2 orders unfilled."
}

test "Undo takes back one harvest and its jar, and Start over takes back all" {
  tab = open_tab("/")
  expect tab.is_disabled("Undo") and tab.is_disabled("Start over")
  start = tab.screen()
  harvest(tab, [7])
  tab.hover("Undo")
  (after_one, honey) = (tab.screen(), drawn_honey(tab))
  harvest(tab, [12])
  tab.click("Undo")
  expect tab.screen() == after_one and drawn_honey(tab) == honey
  harvest(tab, [0])
  tab.click("Start over")
  expect tab.screen() == start and drawn_honey(tab) == "ccchchclclhllhlhhl"
}

test "the shortcuts undo, start over, hint and open the dialogs, but not from inside one" {
  tab = open_tab("/")
  harvest(tab, [7, 7])
  tab.press("u")
  expect status(tab)[1] == "2 orders to fill in 3 months."
  tab.press("?")
  expect tab.is_visible("How to keep bees")
  tab.press("r")
  tab.press("escape")
  expect status(tab)[1] == "2 orders to fill in 3 months."
  tab.press("r")
  tab.press("u")
  expect status(tab)[1] == "2 orders to fill in 4 months."
  for _ in 0..4 { tab.press("h") }
  expect tab.count(css(".dashed")) == 1
  tab.press("s")
  expect tab.is_visible("Choose a season")
}

test "the example in the rules merges three patches of clover into one" {
  tab = open_tab("/")
  tab.click("How to play")
  expect tab.count(css(".help li:first-child .patch.clover")) == 3
  expect tab.count(css(".help li:last-child .patch.clover")) == 1
  expect tab.texts(css(".help .fits .size")) == ["5"]
}

test "sound stays off once it's been switched off" {
  tab = open_tab("/")
  expect tab.attribute("Sound", "aria-checked") == "true"
  tab.click("Sound")
  tab.reload()
  expect tab.attribute("Sound", "aria-checked") == "false"
}

test "clicking and pressing at random breaks nothing" {
  set_time_limit(2m)
  tab = open_tab("/?season={each("1", "12", "gentle-3", "9999-12-31")}")
  tab.run_random_steps(40)
  expect tab.count(css(".target")) >= 18
}

test "the calendar's drops and ticks, and the jars' labels, match their words" {
  tab = open_tab("/")
  harvest(tab, [7, 9])
  for month, honey in ["lime", "clover", "heather", "clover"] {
    row = ".calendar li:nth-child({month + 1})"
    expect tab.count(css("{row} .drop.{honey}")) == 1
    expect tab.count(css("{row} small svg")) == if month == 1 { 1 } else { 0 }
  }

  expect tab.attribute(css("#jar-0.clover .emblem"), "href") == "#emblem-clover"
  expect tab.attribute(css("#jar-1.lime .emblem"), "href") == "#emblem-lime"
}

test "unlike Hint, Undo takes each repeat of a held key, and both halves of a double click" {
  set_time_limit(2m)
  tab = open_tab("/")
  harvest(tab, [9, 10, 10])
  tab.key_down("u")
  tab.key_repeat("u")
  tab.key_up("u")
  expect saved_text(tab) == `{"entries":{"1":{"moves":[9]}}}`
  harvest(tab, [10, 10, 10])
  expect tab.is_visible("The blossom is over")
  tab.double_click("Undo")
  expect saved_text(tab) == `{"entries":{"1":{"moves":[9,10]}}}`
}
