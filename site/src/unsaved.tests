// Play that the browser refuses to save.
import test_tabs { BrowserTab, css, open_tab }
import ./helpers { harvest, rosettes, stars, unsaved_notice }

with test_tabs

fn open_season(season: Str) -> BrowserTab {
  tab = open_tab("/?season={season}")
  tab.set_reduced_motion(true)
  tab
}

fn expect_only_the_notice(tab: BrowserTab) {
  expect tab.texts(css(".masthead [role=alert]")) == [unsaved_notice]
  expect tab.count(css("[role=alert]", showing: "save")) == 1 and not tab.is_visible("Dismiss")
}

test "the top of the page says that play isn't being saved, until it has been" {
  set_time_limit(2m)
  tab = open_season("1")
  tab.set_storage_full(true)
  harvest(tab, [9])
  expect_only_the_notice(tab)
  tab.click("Sound")
  harvest(tab, [17, 0])
  expect_only_the_notice(tab)

  tab.set_storage_full(false)
  tab.click("Next season")
  expect_only_the_notice(tab)
  harvest(tab, [5])
  expect not tab.is_visible(unsaved_notice)
  tab.reload()
  expect rosettes(tab) == ["1 gold"] and stars(tab) == ["1 gold"]
}

test "the sound's switch needs no notice" {
  tab = open_season("1")
  tab.set_storage_full(true)
  tab.click("Sound")
  expect tab.attribute("Sound", "aria-checked") == "false"
  expect not tab.is_visible(unsaved_notice) and not tab.is_visible("Dismiss")
}
