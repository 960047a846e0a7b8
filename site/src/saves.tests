import test_tabs { BrowserTab, TabStorageArea, css, open_tab }
import ./helpers { harvest, status }

with test_tabs

const key = "a-year-of-honey.diary"
const unread_key = "{key}.unread"
const notice = "Some of your saved play couldn’t be read."

const one_bad_entry =
  `{"entries":{"1":{"moves":[9,17,0],"best":3},"2":{"moves":[5],"best":4},"3":{"moves":[-1]}}}`

fn open_with(diary: Str?, earlier: Str? = none, season: Str = "1") -> BrowserTab {
  tab = open_tab("/")
  tab.store(:unsent, key, diary)
  tab.store(:local, key, earlier)
  tab.visit("/?season={season}")
  tab
}

// What the list of seasons shows, as in "1 gold".
fn rosettes(tab: BrowserTab) -> List<Text> {
  tab.click("Seasons")
  var shown = List<Text>()
  for number in 1..=12 {
    for color in ["blue", "gold"] {
      if tab.count(css(".picker li:nth-child({number}) .prize.{color}")) > 0 {
        shown.push("{number} {color}")
      }
    }
  }

  tab.click("Close")
  shown
}

test "one bad entry costs only its own season, and the page says so until a save mends it" {
  area = each(TabStorageArea.unsent, TabStorageArea.local)
  tab = if area == :unsent {
    open_with(one_bad_entry)
  } else {
    open_with(none, earlier: one_bad_entry)
  }

  expect rosettes(tab) == ["1 gold", "2 gold"]
  expect tab.is_visible(notice) and tab.is_visible("Gold rosette!")
  tab.visit("/?season=2")
  expect tab.texts(css(".calendar [aria-current] .month")) == ["Jun"]
  expect tab.texts(css(".calendar small")) == ["Took 2 heather", "Next refill"]
  tab.visit("/?season=3")
  expect tab.is_disabled("Undo") and status(tab)[1] == "2 orders to fill in 5 months."

  tab.visit("/?season=4")
  expect tab.is_visible(notice)
  harvest(tab, [0])
  expect not tab.is_visible(notice)
  tab.reload()
  expect not tab.is_visible(notice) and rosettes(tab) == ["1 gold", "2 gold"]
  expect tab.count(css(".calendar .past")) == 1
  expect tab.stored(area, unread_key) == one_bad_entry
}
