import json
import test_tabs { TabStorageArea, css, open_tab }
import ./diaries { diary_of, entry }
import ./helpers {
  card, damage_notice, diary_key, harvest, open_game, rosettes, saved_text, stars, status,
  store_diary, unsaved_notice,
}

with test_tabs

const unread_key = "{diary_key}.unread"

const one_bad_entry =
  `{"entries":{"1":{"moves":[9,17,0],"best":3},"2":{"moves":[5],"best":4},"3":{"moves":[-1]}}}`

test "one bad entry costs only its own season, and the page says so until a save mends it" {
  set_time_limit(2m)
  area = each(TabStorageArea.unsent, TabStorageArea.local)
  tab = if area == :unsent {
    open_game(diary: one_bad_entry)
  } else {
    open_game(earlier: one_bad_entry)
  }

  expect rosettes(tab) == ["1 gold", "2 gold"]
  expect tab.is_visible(damage_notice) and tab.is_visible("Gold rosette!")
  tab.visit("/?season=2")
  expect tab.texts(css(".calendar [aria-current] .month")) == ["Jun"]
  expect tab.texts(css(".calendar small")) == ["Took 2 heather", "Next refill"]
  tab.visit("/?season=3")
  expect tab.is_disabled("Undo") and status(tab)[1] == "2 orders to fill in 5 months."

  tab.visit("/?season=4")
  expect tab.is_visible(damage_notice)
  harvest(tab, [0])
  expect not tab.is_visible(damage_notice)
  tab.reload()
  expect not tab.is_visible(damage_notice) and rosettes(tab) == ["1 gold", "2 gold"]
  expect tab.count(css(".calendar .past")) == 1
  expect tab.stored(area, unread_key) == one_bad_entry
}

test "text that's no diary is told of and kept, and play starts from the earlier diary or afresh" {
  set_time_limit(3m)
  (earlier, shown) = each<(Text?, List<Text>)>((none, []), (one_bad_entry, ["1 gold", "2 gold"]))
  text = each(`{oops`, "", "[]", `{"entries":5}`)
  tab = open_game("2", diary: text, earlier: earlier)
  expect tab.is_visible(damage_notice) and rosettes(tab) == shown
  tab.visit("/?season=1")
  tab.press("r")
  harvest(tab, [9, 17, 0])
  expect tab.is_visible("Gold rosette!") and not tab.is_visible(damage_notice)
  expect tab.stored(:unsent, unread_key) == text and tab.stored(:local, unread_key) == earlier
}

test "text with no object of entries is no diary, so the earlier one stands in" {
  set_time_limit(2m)
  text = each(`{"entrees":{"1":{"moves":[],"best":3,"unaided":3}}}`, `{}`, `{"entries":null}`)
  tab = open_game(diary: text, earlier: `{"entries":{"2":{"best":4}}}`)
  expect tab.is_visible(damage_notice) and rosettes(tab) == ["2 gold"]
  harvest(tab, [9])
  expect not tab.is_visible(damage_notice) and rosettes(tab) == ["2 gold"]
  expect tab.stored(:unsent, unread_key) == text
}

test "a name that the page doesn't know is damage, but the rest of its entry is kept" {
  set_time_limit(2m)
  text = `{"entries":{"1":{"moves":[9],"bfst":3,"hints":2},"2":{"best":4,"unaided":4}}}`
  tab = open_game(diary: text)
  expect tab.is_visible(damage_notice)
    and tab.texts(css(".calendar [aria-current] .month")) == ["Jun"]
  expect rosettes(tab) == ["2 gold"] and stars(tab) == ["2 gold"]
  harvest(tab, [17, 0])
  expect card(tab) == ["Gold rosette", "With 2 hints."] and not tab.is_visible(damage_notice)
  expect tab.stored(:unsent, unread_key) == text
}

test "nothing is said if there's no diary, or if the one in use is sound" {
  sound = `{"entries":{"2":{"moves":[5],"best":4}}}`
  (diary, earlier) =
    each<(Text?, Text?)>((none, none), (none, sound), (sound, one_bad_entry), (sound, `{oops`))
  tab = open_game(diary: diary, earlier: earlier)
  expect not tab.is_visible(damage_notice)
  tab.press("r")
  expect not tab.is_visible(damage_notice)
  expect tab.stored(:unsent, unread_key) is none and tab.stored(:local, unread_key) is none
}

// Each of these is in the place of season 3's entry, and the rules refuse the last two's moves.
const bad_entries: List<Text> = [
  "null",
  "7",
  `"\ud800"`,
  "[]",
  `{"moves":[-1]}`,
  `{"moves":"9"}`,
  `{"moves":[1e999]}`,
  `{"best":"gold"}`,
  `{"best":4,"best":4}`,
  `{"moves":` + "[".repeat(200) + "]".repeat(200) + `}`,
  `{"moves":[6]},"3":null`,
  `{"moves":[400]}`,
  `{"moves":[0,0,0,0,0,0]}`,
]

// How the page comes to meet the damage. A frozen tab doesn't hear of another's write.
type Arrival = at_opening | from_earlier_release | from_another_tab | while_frozen

test "whatever is wrong with an entry, and wherever it is, the rest is kept and the player is told" {
  set_time_limit(4m)
  arrival = Arrival.all[each(0..Arrival.all.size)]
  area: TabStorageArea = if arrival == :from_earlier_release { :local } else { :unsent }
  tab = open_tab("/")
  for at, bad in bad_entries {
    var entries: List<Text> = [entry("1", best: 4), entry("2", moves: [5], best: 4)]
    mended = diary_of(entries + [entry("3")])
    entries.insert(at % 3, `"3":` + bad)
    text = diary_of(entries)

    store_diary(tab, none)
    tab.visit("/?season=3")
    store_diary(tab, text, area: area, is_heard: arrival != :while_frozen)
    if arrival is :at_opening | :from_earlier_release { tab.reload() }
    if arrival == :while_frozen { tab.press("r") }
    expect rosettes(tab) == ["1 blue", "2 gold"] and tab.is_visible(damage_notice)

    tab.press("r")
    tab.reload()
    expect not tab.is_visible(damage_notice) and tab.stored(area, unread_key) == text
    expect saved_text(tab) is some(saved) and json.equals(saved, mended)
  }
}

test "a hint's save keeps the damaged text and mends the diary, as any save does" {
  text = `{"entries":{"1":{"moves":[400],"best":3,"unaided":4,"hints":2},"3":null}}`
  tab = open_game(diary: text)
  expect tab.is_visible(damage_notice)
  tab.press("h")
  expect not tab.is_visible(damage_notice) and tab.stored(:unsent, unread_key) == text
  expect saved_text(tab) == `{"entries":{"1":{"moves":[],"best":3,"unaided":4,"hints":3}}}`
}

test "the notice of unsaved play takes the place of this one" {
  tab = open_game("4", diary: one_bad_entry)
  expect tab.is_visible(damage_notice)
  tab.set_storage_full(true)
  harvest(tab, [0])
  expect tab.is_visible(unsaved_notice) and not tab.is_visible(damage_notice)
  tab.set_storage_full(false)
  harvest(tab, [0])
  expect not tab.is_visible(unsaved_notice) and not tab.is_visible(damage_notice)
  expect tab.stored(:unsent, unread_key) == one_bad_entry
}

test "damage that turns up behind that notice is told of by the save that mends it" {
  set_time_limit(2m)

  // The last is a game that the rules refuse, in a season that's closed by the time it's replaced.
  text = each(one_bad_entry, `{oops`, `{"entries":{"4":{"moves":[400]}}}`)
  tab = open_game("4", diary: diary_of([entry("2", best: 4)]))
  tab.set_storage_full(true)
  harvest(tab, [0])
  tab.click("Seasons")
  tab.click("5. Snail Lane")
  tab.set_storage_full(false)
  store_diary(tab, text)
  expect tab.is_visible(unsaved_notice) and not tab.is_visible(damage_notice)
  harvest(tab, [0])
  expect not tab.is_visible(unsaved_notice) and tab.is_visible(damage_notice)
  expect tab.stored(:unsent, unread_key) == text and rosettes(tab).has("2 gold")
}

test "an entry for a season that doesn't exist isn't damage, and a save keeps it" {
  tab = open_game(diary: `{"entries":{"13":{"best":3},"gentel-1":{"hints":2}}}`)
  expect not tab.is_visible(damage_notice) and rosettes(tab).is_empty()
  harvest(tab, [9])
  expect saved_text(tab)
    == `{"entries":{"13":{"moves":[],"best":3},"gentel-1":{"moves":[],"hints":2},"1":{"moves":[9]}}}`
  expect tab.stored(:unsent, unread_key) is none
}

test "a diary with no entries is still the one in use, even if it's damaged" {
  (text, is_damaged) = each((`{"entries":{}}`, false), (`{"entries":{},"x":1}`, true))
  tab = open_game(diary: text, earlier: `{"entries":{"2":{"best":4}}}`)
  expect tab.is_visible(damage_notice) == is_damaged and rosettes(tab).is_empty()
}

test "a value that the page would never write is damage, but it's still read" {
  text = `{"entries":{"1":{"moves":null,"best":3.0}}}`
  tab = open_game(diary: text)
  expect tab.is_visible(damage_notice) and rosettes(tab) == ["1 gold"]
  harvest(tab, [9])
  expect not tab.is_visible(damage_notice) and tab.stored(:unsent, unread_key) == text
  expect saved_text(tab) == `{"entries":{"1":{"moves":[9],"best":3}}}`
}

test "refused moves are told of while their season is open, whether they or the season came first" {
  text = diary_of([entry("5", moves: [400])])
  is_stored_first = each(true, false)
  tab = open_game("1", diary: if is_stored_first { text } else { none })
  expect not tab.is_visible(damage_notice)
  tab.click("Seasons")
  tab.click("5. Snail Lane")
  if not is_stored_first { store_diary(tab, text) }
  expect tab.is_visible(damage_notice)
  tab.back()
  expect not tab.is_visible(damage_notice)
}
