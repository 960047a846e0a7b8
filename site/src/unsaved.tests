// Play that the browser refuses to save.
import test_tabs { BrowserTab, css }
import ./helpers { card, harvest, open_game, rosettes, saved_text, stars, unsaved_notice }

with test_tabs

fn expect_only_the_notice(tab: BrowserTab) {
  expect tab.texts(css(".masthead [role=alert]")) == [unsaved_notice]
  expect tab.count(css("[role=alert]", showing: "save")) == 1 and not tab.is_visible("Dismiss")
}

test "the top of the page says that play isn't being saved, until it has been" {
  set_time_limit(2m)
  tab = open_game("1", has_reduced_motion: true)
  tab.set_storage_full(true)
  harvest(tab, [9])
  expect_only_the_notice(tab)
  tab.click("Sound")
  harvest(tab, [17, 0])
  expect_only_the_notice(tab)

  tab.set_storage_full(false)
  tab.click("Next season")
  expect_only_the_notice(tab)
  harvest(tab, [5])
  expect not tab.is_visible(unsaved_notice)
  tab.reload()
  expect rosettes(tab) == ["1 gold"] and stars(tab) == ["1 gold"]
}

test "the sound's switch needs no notice" {
  tab = open_game("1", has_reduced_motion: true)
  tab.set_storage_full(true)
  tab.click("Sound")
  expect tab.attribute("Sound", "aria-checked") == "false"
  expect not tab.is_visible(unsaved_notice) and not tab.is_visible("Dismiss")
}

test "a key that changes nothing leaves no unsaved play" {
  tab = open_game("1", has_reduced_motion: true)
  tab.set_storage_full(true)
  for key in ["u", "r"] { tab.press(key) }
  expect not tab.is_visible(unsaved_notice)
}

// One of this tab's saves fails, and then storage comes back.
fn fail_one_save(tab: BrowserTab) {
  harvest(tab, [9])
  tab.set_storage_full(true)
  harvest(tab, [17])
  tab.set_storage_full(false)
}

fn win_two_seasons(tab: BrowserTab) {
  expect tab.is_visible(unsaved_notice)
  harvest(tab, [0])
  expect not tab.is_visible(unsaved_notice)
  tab.click("Next season")
  harvest(tab, [5, 6, 3, 6])
}

test "a tab goes on saving after a save of its own has failed and another tab's has worked" {
  set_time_limit(2m)
  other = open_game("3", has_reduced_motion: true)
  tab = open_game("1", has_reduced_motion: true)
  fail_one_save(tab)
  harvest(other, [6])
  win_two_seasons(tab)
  tab.reload()
  expect rosettes(tab) == ["1 gold", "2 gold"] and stars(tab) == ["1 gold", "2 gold"]
  tab.visit("/?season=3")
  expect tab.texts(css(".calendar .past small")) == ["Took 2 clover"]
}

test "a tab with unsaved play earns no star after another tab's hint" {
  set_time_limit(2m)
  other = open_game("2", has_reduced_motion: true)
  tab = open_game("1", has_reduced_motion: true)
  fail_one_save(tab)
  for _ in 0..2 { other.press("h") }
  win_two_seasons(tab)
  expect card(tab) == ["Gold rosette", "With 1 hint."]
  tab.reload()
  expect card(tab) == ["Gold rosette", "With 1 hint."] and stars(tab) == ["1 gold"]
}

test "an unsaved star outlasts a hint that another tab takes later" {
  set_time_limit(2m)
  tab = open_game("1", has_reduced_motion: true)
  other = open_game("1", has_reduced_motion: true)
  tab.set_storage_full(true)
  harvest(tab, [9, 17, 0])
  tab.set_storage_full(false)
  for _ in 0..2 { other.press("h") }
  tab.click("Next season")
  harvest(tab, [5])
  tab.visit("/?season=1")
  expect card(tab) == ["Gold rosette", "Gold star", "With 1 hint."]
}

test "a tab that only took hints follows the other tab's game, and saves the higher count" {
  set_time_limit(2m)
  tab = open_game("1", has_reduced_motion: true)
  other = open_game("1", has_reduced_motion: true)
  tab.set_storage_full(true)
  for _ in 0..4 { tab.press("h") }
  tab.set_storage_full(false)
  harvest(other, [9])
  for _ in 0..2 { other.press("h") }
  expect tab.texts(css(".calendar [aria-current] .month")) == ["Jun"]
  expect tab.is_visible(unsaved_notice)
  harvest(tab, [17])
  expect not tab.is_visible(unsaved_notice)
  expect saved_text(tab) == `{"entries":{"1":{"moves":[9,17],"hints":3}}}`
}
