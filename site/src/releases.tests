// Links and diaries from earlier releases still work.
import test_tabs { css, open_tab }
import ./helpers { drawn_honey, open_game, saved_text }

with test_tabs

// choice.tests pins the same combs, but only a page test runs the JavaScript that players get.
test "an old link still opens the comb that it did" {
  (address, honey, calendar, orders) = each(
    (
      "gentle-4294967295",
      "llhcchhclhlchhllhc",
      "Lime Clover Lime Heather Lime",
      "11 lime, 6 heather",
    ),
    (
      "2027-01-08",
      "hlhlhllchllchlhcllhclhlclcchlhhlcclh",
      "Clover Heather Lime Clover Heather Clover",
      "14 clover, 7 lime, 10 heather",
    ),
  )
  tab = open_tab("/?season={address}")
  expect drawn_honey(tab) == honey
  expect tab.texts(css(".calendar .blossom")).join(" ") == calendar
  expect tab.texts(css(".orders strong")).join(", ") == orders
}

test "a diary from the first release still shows its game and its rosette" {
  diary = `{"entries":{"1":{"moves":[],"best":3},"gentle-1":{"moves":[0]}}}`
  tab = open_game("gentle-1", earlier: diary)
  expect drawn_honey(tab) == "chhllclhchlhcccccc"
  tab.click("Seasons")
  expect tab.count(css(".picker .prize")) == 1 and tab.count(css("li:first-child .prize.gold")) == 1
}

test "a diary from an earlier release is carried on, and never comes back over newer play" {
  diary = `{"entries":{"2":{"moves":[5],"best":4},"1":{"moves":[9]}}}`
  tab = open_game("1", earlier: diary)
  tab.click("Start over")
  tab.reload()
  expect tab.is_disabled("Undo")
  expect saved_text(tab) == `{"entries":{"2":{"moves":[5],"best":4},"1":{"moves":[]}}}`
}
