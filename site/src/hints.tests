import test_tabs { BrowserTab, css, open_tab, wait }
import ./geometry
import ./diaries { diary_of, entry }
import ./helpers { drawn_honey, harvest, saved_diary, saved_text, status, store_diary, warning }
import ./shapes { Shape }

with test_tabs

const way_to_gold = "There’s still a way to gold."

fn hinted_cells(tab: BrowserTab) -> List<Int> {
  var cells = List<Int>()
  for number in 0..tab.count(css(".target")) {
    if tab.count(css("#cell-{number}[aria-label$=hinted]")) == 1 { cells.push(number) }
  }

  cells
}

test "after a warning, each press shows and counts a step, and only the third points to a patch" {
  tab = open_tab("/?season=2")
  tab.click("Hint")
  expect status(tab) == warning and saved_text(tab) is none
  for before, line in [
    way_to_gold,
    "Fill 4 lime next, in June.",
    "Try the 2 heather with the dashed outline.",
  ] {
    expect tab.count(css(".dashed")) == 0 and hinted_cells(tab).is_empty()
    tab.click("Hint")
    expect status(tab) == [line, "From here, the orders take 4 more harvests."]
    expect saved_diary(tab).hints("2") == before + 1
  }

  expect hinted_cells(tab) == [5, 6]
  expect tab.attribute(css(".dashed .shadow"), "d")
    == geometry.outline(Shape.small_star.frame(), [5, 6])
  (screen, saved) = (tab.screen(), saved_diary(tab))
  tab.click("Hint")
  expect tab.screen() == screen and saved_diary(tab) == saved and hinted_cells(tab) == [5, 6]
}

test "a hint outlines the next patch, and goes when a harvest is made" {
  tab = open_tab("/")
  for _ in 0..4 { tab.click("Hint") }
  expect status(tab)
    == ["Try the 4 lime with the dashed outline.", "From here, the orders take 3 more harvests."]
  expect tab.attribute(css(".dashed .shadow"), "d")
    == geometry.outline(Shape.small_star.frame(), [9, 11, 12, 14])
  harvest(tab, [7])
  expect tab.count(css(".dashed")) == 0 and status(tab)[1] == "2 orders to fill in 3 months."
}

test "at a dead end, a hint offers to go back to the last month that had a way" {
  tab = open_tab("/")
  harvest(tab, [9, 10, 10])
  tab.click("Hint")

  // The warning gives nothing away.
  expect status(tab) == warning and tab.count(css(".buttons .primary")) == 0
  tab.double_click("Hint")
  expect tab.count(css(".buttons .primary")) == 1
  expect status(tab) == [
    "The orders can’t all be filled from here.",
    "There was still a way before the harvest in June.",
  ]
  tab.click("Back to June")
  expect drawn_honey(tab) == "ccchchclchllhllhhl"
}

test "following the hints wins, even after a harvest that wasn't in the plan" {
  set_time_limit(2m)
  tab = open_tab("/?season=6")
  harvest(tab, [5])
  tab.click("Hint")
  for _ in 0..5 {
    for _ in 0..3 { tab.click("Hint") }
    tab.focus(css(".target[aria-label$=hinted]:nth-child(1 of [aria-label$=hinted])"))
    tab.press("enter")
    wait(3s)
  }

  expect status(tab)[1] == "Every order is filled." and tab.is_disabled("Hint")
}

type Press = double_click | held_h | held_enter | held_space

fn press_once(tab: BrowserTab, press: Press) {
  button = css(".buttons > :last-child")
  key = match press {
    :double_click => return tab.double_click(button)
    :held_h => "h"
    :held_enter => "enter"
    :held_space => "space"
  }

  tab.focus(button)
  tab.key_down(key)
  for _ in 0..3 { tab.key_repeat(key) }
  tab.key_up(key)
}

test "a double click or a held key is one press" {
  set_time_limit(2m)
  press = Press.all[each(0..Press.all.size)]
  tab = open_tab("/")
  press_once(tab, press)
  expect status(tab) == warning and saved_diary(tab).hints("1") == 0
  press_once(tab, press)
  expect status(tab)[0] == way_to_gold and saved_diary(tab).hints("1") == 1

  // At a dead end, it doesn't go on to press Back, and a press of Back doesn't go on to a hint.
  harvest(tab, [9, 10, 10])
  press_once(tab, press)
  expect tab.is_visible("Back to June") and saved_diary(tab).hints("1") == 2
  press_once(tab, press)
  expect tab.is_visible("Back to June") == (press == :held_h) and saved_diary(tab).hints("1") == 2
}

// Each of these ends with the game and the season as they were.
type RoundTrip = harvest_and_undo | other_season | same_comb | other_tab | reload

test "any change takes the warning or the hint away for good, and the steps begin again" {
  set_time_limit(4m)
  trip = RoundTrip.all[each(0..RoundTrip.all.size)]
  tab = open_tab("/?season=1970-01-02")
  if trip == :same_comb {
    tab.visit("/?season=1969-12-31")
    tab.back()
  }

  before = status(tab)
  for presses in [1, 4, 1] {
    for _ in 0..presses { tab.press("h") }
    expect status(tab) != before
    match trip {
      :harvest_and_undo => harvest_and_undo(tab)
      :other_tab => harvest_and_undo(open_tab(tab.address()))
      :reload => tab.reload()
      :other_season => {
        tab.press("s")
        tab.click("5. Snail Lane")
        tab.back()
      }
      :same_comb => {
        tab.forward()
        expect status(tab) == before
        tab.back()
      }
    }

    expect status(tab) == before and tab.count(css(".dashed")) == 0
  }

  // The first press and the next only warned.
  expect saved_diary(tab).hints("1970-01-02") == 4
  tab.press("h")
  expect status(tab)[0] == way_to_gold
}

fn harvest_and_undo(tab: BrowserTab) {
  harvest(tab, [0])
  tab.click("Undo")
}

test "a hint stays while another tab takes one, or plays another season" {
  (one, two) = (open_tab("/?season=1"), open_tab("/?season=1"))
  for _ in 0..2 { one.press("h") }
  two.press("h")
  expect status(two)[0] == way_to_gold
  two.visit("/?season=2")
  harvest(two, [5])
  expect status(one)[0] == way_to_gold
  one.press("h")
  expect status(one)[0] == "Fill 4 lime next, in May." and saved_diary(one).hints("1") == 3
}

test "a frozen tab counts no step for a game that another has moved on from" {
  tab = open_tab("/")
  tab.press("h")
  store_diary(tab, diary_of([entry("1", moves: [9])]), is_heard: false)
  tab.press("h")
  expect status(tab) == warning and saved_diary(tab).hints("1") == 0
  tab.press("h")
  expect status(tab) == [way_to_gold, "From here, the orders take 2 more harvests."]
}

test "with storage that's full, a hint is still counted, and the next save that works has it" {
  tab = open_tab("/")
  tab.set_storage_full(true)
  harvest(tab, [9])
  for _ in 0..3 { tab.press("h") }
  expect status(tab)
    == ["Fill 5 clover next, in July.", "From here, the orders take 2 more harvests."]
  tab.set_storage_full(false)
  harvest(tab, [17, 0])
  expect saved_text(tab) == `{"entries":{"1":{"moves":[9,17,0],"best":3,"hints":2}}}`
}
