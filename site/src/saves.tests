// Where and how play is saved. There's more in unsaved.tests, damage.tests and releases.tests.
import test_tabs { css, open_tab }
import ./choice { Choice }
import ./helpers { drawn_honey, harvest, open_game, saved_text, status }

with test_tabs

test "two tabs take turns in one game" {
  (one, two) = (open_tab("/"), open_tab("/"))
  harvest(one, [9])
  harvest(two, [17])
  expect drawn_honey(one) == "ccchchclchllhllhhc" and drawn_honey(two) == drawn_honey(one)
}

test "the game can be played with storage that's full or garbled" {
  tab = each(open_game(earlier: `{oops`), open_game(diary: `{oops`))
  tab.set_storage_full(true)
  harvest(tab, [9, 17, 0])
  expect status(tab)[1] == "Every order is filled."
}

// A test can't kill its browser, so this looks at where the diary is. `saved_text` reads `:unsent`.
test "a win is saved in the one area of storage that outlasts a crash" {
  tab = open_tab("/")
  harvest(tab, [9, 17, 0])
  expect saved_text(tab) == `{"entries":{"1":{"moves":[9,17,0],"best":3,"unaided":3}}}`
}

test "a daily or wild game is kept under its own address, and a win outlasts Start over" {
  set_time_limit(2m)
  tab = open_game("2027-03-01", has_reduced_motion: true)
  today = Choice.named("2027-03-01") else panic("that's a date")
  tab.click("Seasons")
  tab.click("Play today’s")
  harvest(tab, today.season().solution.map(move => Int(move)))
  tab.click("Start over")
  tab.visit("/?season=gentle-1")
  harvest(tab, [0])
  for other in ["gentle-2", "tricky-1", "1", "2027-03-02"] {
    tab.visit("/?season={other}")
    expect tab.is_disabled("Undo")
  }

  tab.visit("/?season=gentle-1")
  expect drawn_honey(tab) == "chhllclhchlhcccccc"
  tab.click("Seasons")
  expect tab.is_visible("Solved today. Play it again") and tab.count(css(".picker .prize")) == 0
}
