import test_tabs { BrowserTab, css, open_tab, role, wait }
import ./choice { Choice }
import ./helpers { cell, drawn_honey, harvest, status }

with test_tabs

fn title(tab: BrowserTab) -> List<Text> { tab.texts(css(".kicker, .heading h2")) }

test "each season keeps its own game, through a switch, Back and a reload" {
  tab = open_tab("/")
  harvest(tab, [3])
  tab.click("Seasons")
  tab.click("5. Snail Lane")
  expect title(tab) == ["Season 5 of 12", "Snail Lane"] and tab.count(role(:dialog)) == 0
  expect drawn_honey(tab) == "lcclhlchhlcclchlhh"
  harvest(tab, [1])
  tab.reload()
  expect drawn_honey(tab) == "llhlchhllchlhhllll"
  tab.back()
  expect title(tab)[0] == "Season 1 of 12" and drawn_honey(tab) == "ccccllclclhllhlhhl"
  tab.click("Undo")
  expect drawn_honey(tab) == "ccchchclclhllhlhhl"
}

test "leaving a large comb in the middle of a harvest leaves nothing of it behind" {
  tab = open_tab("/")
  tab.click("Seasons")
  tab.click("12. The Queen’s Table")
  tab.click(cell(59))
  tab.back()
  expect tab.count(css(".sprite")) == 0 and drawn_honey(tab) == "ccchchclclhllhlhhl"
  expect tab.count(css(".target[tabindex='0']")) == 1
}

test "a win earns a rosette, and the next visit opens the next season" {
  tab = open_tab("/")
  harvest(tab, [9, 17, 0])
  tab.visit("/")
  expect title(tab)[0] == "Season 2 of 12"
  tab.click("Seasons")
  expect tab.count(css(".picker .prize")) == 1 and tab.count(css("li:first-child .prize.gold")) == 1
}

test "a wild comb's address gives a friend the same comb" {
  tab = open_tab("/")
  tab.click("Seasons")
  tab.click("Fiendish")
  expect title(tab)[1] == "A Fiendish Swarm" and status(tab)[1] == "3 orders to fill in 7 months."
  friend = open_tab(tab.address(), browser: "friend")
  expect friend.screen() == tab.screen() and drawn_honey(friend) == drawn_honey(tab)
}

test "the comb of the day changes with the day" {
  tab = open_tab("/")
  tab.click("Seasons")
  tab.click("Play today’s")
  expect title(tab) == ["Comb of the day", "1 March 2027"]
  first = drawn_honey(tab)
  wait(24h)
  tab.click("Seasons")
  tab.click("Play today’s")
  expect title(tab)[1] == "2 March 2027" and drawn_honey(tab) != first
}

test "a link to no season says so, and opens one" {
  tab = open_tab("/?season=13")
  expect tab.is_visible("That link doesn’t lead to a season, so here’s another.")
  expect title(tab)[0] == "Season 1 of 12"
}

test "two tabs take turns in one game" {
  (one, two) = (open_tab("/"), open_tab("/"))
  harvest(one, [9])
  harvest(two, [17])
  expect drawn_honey(one) == "ccchchclchllhllhhc" and drawn_honey(two) == drawn_honey(one)
}

test "the game can be played with storage that's full or garbled" {
  tab = open_tab("/")
  tab.store(each(:local, :unsent), "a-year-of-honey.diary", "\{oops")
  tab.reload()
  tab.set_storage_full(true)
  harvest(tab, [9, 17, 0])
  expect status(tab)[1] == "Every order is filled."
}

// A test can't kill its browser, so this looks at where the diary is.
test "a win is saved in the one area of storage that outlasts a crash" {
  tab = open_tab("/")
  harvest(tab, [9, 17, 0])
  expect tab.stored(:unsent, "a-year-of-honey.diary")
    == `{"entries":{"1":{"moves":[9,17,0],"best":3,"unaided":3}}}`
}

// choice.tests pins the same combs, but only a page test runs the JavaScript that players get.
test "an old link still opens the comb that it did" {
  (address, honey, calendar, orders) = each(
    (
      "gentle-4294967295",
      "llhcchhclhlchhllhc",
      "Lime Clover Lime Heather Lime",
      "11 lime, 6 heather",
    ),
    (
      "2027-01-08",
      "hlhlhllchllchlhcllhclhlclcchlhhlcclh",
      "Clover Heather Lime Clover Heather Clover",
      "14 clover, 7 lime, 10 heather",
    ),
  )
  tab = open_tab("/?season={address}")
  expect drawn_honey(tab) == honey
  expect tab.texts(css(".calendar .blossom")).join(" ") == calendar
  expect tab.texts(css(".orders strong")).join(", ") == orders
}

test "a diary from the first release still shows its game and its rosette" {
  tab = open_tab("/")
  diary = `{"entries":{"1":{"moves":[],"best":3},"gentle-1":{"moves":[0]}}}`
  tab.store(:local, "a-year-of-honey.diary", diary)
  tab.visit("/?season=gentle-1")
  expect drawn_honey(tab) == "chhllclhchlhcccccc"
  tab.click("Seasons")
  expect tab.count(css(".picker .prize")) == 1 and tab.count(css("li:first-child .prize.gold")) == 1
}

test "a diary from an earlier release is carried on, and never comes back over newer play" {
  tab = open_tab("/")
  diary = `{"entries":{"2":{"moves":[5],"best":4},"1":{"moves":[9]}}}`
  tab.store(:local, "a-year-of-honey.diary", diary)
  tab.visit("/?season=1")
  tab.click("Start over")
  tab.reload()
  expect tab.is_disabled("Undo")
  expect tab.stored(:unsent, "a-year-of-honey.diary")
    == `{"entries":{"2":{"moves":[5],"best":4},"1":{"moves":[]}}}`
}

test "a daily or wild game is kept under its own address, and a win outlasts Start over" {
  set_time_limit(2m)
  tab = open_tab("/?season=2027-03-01")
  tab.set_reduced_motion(true)
  today = Choice.named("2027-03-01") else panic("that's a date")
  tab.click("Seasons")
  tab.click("Play today’s")
  harvest(tab, today.season().solution.map(move => Int(move)))
  tab.click("Start over")
  tab.visit("/?season=gentle-1")
  harvest(tab, [0])
  for other in ["gentle-2", "tricky-1", "1", "2027-03-02"] {
    tab.visit("/?season={other}")
    expect tab.is_disabled("Undo")
  }

  tab.visit("/?season=gentle-1")
  expect drawn_honey(tab) == "chhllclhchlhcccccc"
  tab.click("Seasons")
  expect tab.is_visible("Solved today. Play it again") and tab.count(css(".picker .prize")) == 0
}
