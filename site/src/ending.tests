import test_tabs { BrowserTab, css, open_tab, wait }
import ./almanac { chapters }
import ./diaries { entry }
import ./helpers { cell, drawn_honey, enter_scene, harvest, open_game, saved_text, status }

with test_tabs

fn ending(tab: BrowserTab) -> List<Text> { tab.texts(css(".ending h2, .ending p")) }

test "a win with a month wasted is blue, and trying again can make it gold" {
  tab = open_tab("/")
  harvest(tab, [9, 17, 7, 0])
  expect ending(tab)
    == ["Blue rosette!", "You jarred 9 measures in 4 harvests. Do it in 3 for gold."]
  tab.click("Try for gold")
  harvest(tab, [9, 17, 0])
  expect ending(tab)
    == ["Gold rosette!", "You jarred 9 measures in 3 harvests. It can’t be done in fewer."]
  tab.click("Copy a link for a friend")
  expect tab.copied() is some(link) and link.starts_with("http") and link.ends_with("/?season=1")
}

test "a double click on Next season opens it, and harvests nothing there" {
  tab = open_tab("/")
  harvest(tab, [9, 17, 0])
  tab.double_click("Next season")
  expect status(tab)[1] == "3 orders to fill in 5 months."
}

test "a lost season names what's still wanted, and can be tried again" {
  tab = open_tab("/")
  harvest(tab, [9, 10, 10, 10])
  expect ending(tab)[1].starts_with("Still wanted: 5 clover. ")
  tab.click("Try again")
  expect ending(tab).is_empty() and drawn_honey(tab) == "ccchchclclhllhlhhl"
}

test "See the comb puts the card away, until a reload or the game's next end" {
  set_time_limit(2m)
  moves = each<List<Int>>([9, 17, 0], [9, 10, 10, 10])
  tab = open_tab("/")
  harvest(tab, moves)
  (card, honey, saved) = (ending(tab), drawn_honey(tab), saved_text(tab))
  tab.click("See the comb")
  harvest(tab, [0])
  expect ending(tab).is_empty() and drawn_honey(tab) == honey
  expect saved_text(tab) == saved
  tab.reload()
  expect ending(tab) == card

  tab.click("See the comb")
  tab.click("Undo")
  harvest(tab, moves[moves.size - 1..])
  expect ending(tab) == card
}

test "a card stays away through a hint and another tab's play, but not into another season" {
  tab = open_tab("/")
  enter_scene(tab, :lost, [entry("2", moves: [0, 0, 0, 0, 0])])
  tab.press("escape")
  for _ in 0..2 { tab.press("h") }
  harvest(open_tab("/?season=3"), [0])
  expect tab.is_visible("Back to June") and ending(tab).is_empty()
  tab.press("s")
  tab.press_in("2. The Allotments", "enter")
  expect tab.is_focused(css(".ending"))
}

test "an Escape that comes before the card, or closes something else, leaves the card" {
  tab = open_tab("/")
  harvest(tab, [9, 17])
  tab.click(cell(0))
  tab.press("escape")
  wait(3s)
  expect tab.is_visible("Gold rosette!")

  tab.press("?")
  tab.key_down("escape")
  tab.key_repeat("escape")
  tab.key_up("escape")
  expect tab.count(css("dialog")) == 0 and tab.is_visible("Gold rosette!")

  tab.click("Copy a link for a friend")
  tab.press_in("Dismiss", "escape")
  expect tab.count(css(".toast")) == 0 and tab.is_visible("Gold rosette!")
}

test "the whole year can be played through on the page" {
  set_time_limit(3m)
  tab = open_game(has_reduced_motion: true)
  for index, chapter in chapters {
    if index > 0 { tab.click("Next season") }
    expect tab.texts(css(".heading h2")) == [chapter.title]
    harvest(tab, chapter.season.solution.map(cell => Int(cell)))
    expect status(tab)[1] == "Every order is filled."
  }

  expect ending(tab)[0] == "A whole year of honey!"
  tab.click("More combs")
  expect tab.count(css(".picker .prize.gold")) == 12
}

test "a wild comb's card leads to another of its grade, and Back returns to the card" {
  set_time_limit(2m)
  tab = open_tab("/?season=gentle-1")
  harvest(tab, [1, 3, 0, 0])
  tab.click("Another wild comb")
  expect tab.texts(css(".heading h2")) == ["A Gentle Swarm"] and ending(tab).is_empty()
  expect tab.address().starts_with("/?season=gentle-") and tab.address() != "/?season=gentle-1"
  tab.back()
  expect tab.address() == "/?season=gentle-1" and ending(tab)[0] == "Gold rosette!"
}

test "a daily comb's card leads to the list of seasons" {
  set_time_limit(2m)
  tab = open_tab("/?season=2027-03-01")
  harvest(tab, [6, 4, 0, 0, 1])
  tab.click("More combs")
  expect tab.is_visible("Choose a season")
}
