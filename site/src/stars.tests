// Only a win made before its season's first hint earns a star.
import test_tabs { BrowserTab, css, open_tab }
import ./choice { Choice }
import ./diaries { diary_of, entry }
import ./helpers {
  card, damage_notice, harvest, open_game, reopen_game, rosettes, saved_text, stars, status,
  store_diary, warning,
}

with test_tabs

fn press_hint(tab: BrowserTab, times: Int) {
  for _ in 0..times { tab.click("Hint") }
}

test "following a hint earns a rosette, but no star" {
  tab = open_tab("/?season=2")
  press_hint(tab, 5)
  harvest(tab, [5, 6, 3, 6])
  expect card(tab) == ["Gold rosette", "With 3 hints."]
  expect tab.texts(css(".ending p"))
    == ["You jarred 15 measures in 4 harvests. It can’t be done in fewer. With 3 hints."]
  expect rosettes(tab) == ["2 gold"] and stars(tab).is_empty()
}

test "warnings cost nothing, and once there's a gold star there are none" {
  set_time_limit(2m)
  tab = open_tab("/")
  tab.double_click("Hint")
  expect status(tab) == warning
  harvest(tab, [9])
  tab.key_down("h")
  for _ in 0..3 { tab.key_repeat("h") }
  tab.key_up("h")
  expect status(tab) == warning
  harvest(tab, [17, 0])
  expect card(tab) == ["Gold rosette", "Gold star"]
  expect rosettes(tab) == ["1 gold"] and stars(tab) == ["1 gold"]

  // There's nothing to hint at in a game that's won.
  for _ in 0..2 { tab.press("h") }
  expect card(tab) == ["Gold rosette", "Gold star"]

  tab.click("Start over")
  press_hint(tab, 1)
  expect status(tab)[0] == "There’s still a way to gold."
  tab.reload()
  expect stars(tab) == ["1 gold"]
  harvest(tab, [9, 17, 7, 0])
  expect card(tab) == ["Blue rosette", "Gold star", "With 1 hint."]
}

test "after a hint, a blue star stays blue though the rosette turns gold" {
  set_time_limit(2m)
  tab = open_tab("/")
  harvest(tab, [9, 17, 7, 0])
  expect card(tab) == ["Blue rosette", "Blue star"]
  tab.click("Undo")
  press_hint(tab, 1)
  expect status(tab) == ["A hint ends this season’s chance of a gold star.", warning[1]]
  press_hint(tab, 1)
  expect status(tab)
    == ["Gold was lost by the harvest in July.", "From here, the orders take 1 more harvest."]
  press_hint(tab, 1)
  expect status(tab)[0] == "Fill 5 clover next, in August."
  tab.click("Start over")
  harvest(tab, [9, 17, 0])
  expect card(tab) == ["Gold rosette", "Blue star", "With 2 hints."]
  expect rosettes(tab) == ["1 gold"] and stars(tab) == ["1 blue"]
}

test "under a blue star, both warnings say that it's a gold star whose chance ends" {
  set_time_limit(2m)
  tab = open_tab("/")
  harvest(tab, [9, 17, 7, 0])
  tab.click("Show the answer")
  expect tab.texts(css(".ending p")) == [
    "The answer is a hint, and ends this season’s chance of a gold star. Press again to see it.",
  ]
  tab.click("Try for gold")
  tab.press("h")
  expect status(tab)[0] == "A hint ends this season’s chance of a gold star."
  tab.visit("/?season=2")
  tab.press("h")
  expect status(tab)[0] == "A hint ends this season’s chance of a star."
}

test "whatever a season has earned, a warning names just what a hint would cost" {
  set_time_limit(2m)
  control = each("Hint", "Show the answer")
  tab = open_tab("/")
  lost: List<Int> = [9, 10, 10, 10]
  costs: List<(Text, Text?)> = [
    (entry("1", moves: lost), "a star"),
    (entry("1", moves: lost, best: 3), "a star"),
    (entry("1", moves: lost, best: 4, unaided: 4), "a gold star"),
    (entry("1", moves: lost, best: 3, unaided: 4), "a gold star"),
    (entry("1", moves: lost, best: 3, unaided: 3), none),
    (entry("1", moves: lost, best: 4, unaided: 4, hints: 1), none),
    (entry("1", moves: lost, hints: 1), none),
  ]

  for (earned, cost) in costs {
    reopen_game(tab, "1", diary_of([earned]))
    tab.click(control)
    said = tab.screen().cut_text("ends this season’s chance of ").1
    expect said.map(rest => rest.cut('.').0) == cost
  }
}

test "a hint at a dead end is counted once, for good, and only in its own season" {
  set_time_limit(2m)
  tab = open_tab("/")
  harvest(tab, [9, 10, 10])
  tab.press("h")
  expect status(tab) == warning
  for _ in 0..2 {
    tab.press("h")
    expect status(tab)[0] == "The orders can’t all be filled from here."
  }

  tab.click("Back to June")
  tab.click("Start over")
  tab.reload()
  harvest(tab, [9, 17, 0])
  expect card(tab) == ["Gold rosette", "With 1 hint."]
  tab.click("Next season")
  harvest(tab, [5, 6, 3, 6])
  expect card(tab) == ["Gold rosette", "Gold star"] and stars(tab) == ["2 gold"]
}

test "a hint in one tab costs the star in another" {
  (one, two) = (open_tab("/?season=1"), open_tab("/?season=1"))
  press_hint(one, 2)
  harvest(two, [9, 17, 0])
  for tab in [one, two] { expect card(tab) == ["Gold rosette", "With 1 hint."] }
}

test "a frozen tab's win earns no star after a hint that it missed, and its hint loses none" {
  tab = open_tab("/?season=1")
  harvest(tab, [9, 17])
  store_diary(tab, diary_of([entry("1", moves: [9, 17], hints: 1)]), is_heard: false)
  harvest(tab, [0])
  expect card(tab) == ["Gold rosette", "With 1 hint."]

  tab.visit("/?season=2")
  press_hint(tab, 1)
  store_diary(tab, diary_of([entry("2", best: 4, unaided: 4)]), is_heard: false)
  press_hint(tab, 1)
  expect status(tab)[0] == "There’s still a way to gold." and stars(tab) == ["2 gold"]
}

test "an older diary has no stars and no counts, and salvage keeps those earned since" {
  set_time_limit(2m)
  older = `{"entries":{"1":{"moves":[9,17,0],"best":3}}}`
  tab = each(open_game(diary: older), open_game(earlier: older))
  expect card(tab) == ["Gold rosette"] and not tab.is_visible(damage_notice)
  expect rosettes(tab) == ["1 gold"] and stars(tab).is_empty()
  tab.click("Start over")
  harvest(tab, [9, 17, 0])
  expect card(tab) == ["Gold rosette", "Gold star"]

  tab.click("Next season")
  press_hint(tab, 2)
  saved = saved_text(tab) else ""
  store_diary(tab, saved.replace(`{"entries":{`, `{"entries":{"3":{"moves":[-1]},`))
  expect tab.is_visible(damage_notice) and stars(tab) == ["1 gold"]
  harvest(tab, [5, 6, 3, 6])
  expect card(tab) == ["Gold rosette", "With 1 hint."] and stars(tab) == ["1 gold"]
}

test "each daily and wild comb has its own count and its own star" {
  set_time_limit(2m)
  (hinted, unaided) = each(("2027-03-01", "2027-03-02"), ("gentle-1", "gentle-2"))
  tab = open_game(hinted, has_reduced_motion: true)
  press_hint(tab, 3)
  for (name, last) in [(unaided, "Gold star"), (hinted, "With 2 hints.")] {
    choice = Choice.named(name) else panic("that's a season")
    tab.visit("/?season={name}")
    harvest(tab, choice.season().solution.map(move => Int(move)))
    expect card(tab) == ["Gold rosette", last]
  }
}

test "How to play explains stars and steps" {
  tab = open_tab("/")
  tab.click("How to play")
  expect tab.has_text(css(".help"), "Win a season before its first hint for a star")
  expect tab.has_text(css(".help"), "Each step counts as one hint")
}
