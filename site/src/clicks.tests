// A dialog or a card lies over the comb, and goes at the first click. Whatever that uncovers must
// not take the second half of a double click.
import json
import test_tabs { BrowserTab, css, open_tab }
import ./almanac { chapters }
import ./diary { Diary }
import ./game { replay }
import ./helpers { open_game, reopen_game, saved_text }

with test_tabs

// How far every chapter has been played, which settles what a second click would land on.
type Progress = begun | won

fn diary_with(progress: Progress) -> Diary {
  var diary = Diary()
  for index, chapter in chapters {
    solution = chapter.season.solution
    moves = if progress == :won { solution[..] } else { solution[..1] }
    game = replay(chapter.season.puzzle, moves) else panic("a move was refused")
    diary.record("{index + 1}", game)
  }

  diary
}

// The season that's open, without a wild comb's random number, and all that's saved.
fn outcome(tab: BrowserTab) -> (Text, Text?) { (tab.address().cut('-').0, saved_text(tab)) }

// Tries each of these controls on the screen that `bring_up` draws.
fn expect_same_as_one_click(tab: BrowserTab, controls: [Text], bring_up: fn()) {
  for control in controls {
    bring_up()
    tab.click(control)
    once = outcome(tab)
    bring_up()
    tab.double_click(control)
    expect outcome(tab) == once
  }
}

test "in the list of seasons, a double click does just what one click does" {
  set_time_limit(4m)
  diary = diary_with(each(Progress.begun, Progress.won))
  tab = open_tab("/")
  links = List.filled_by(chapters.size, at => "{at + 1}. {chapters[at].title}")
  controls = links.map(link => css(".picker a", showing: link))
    + ["Play today’s", "Gentle", "Tricky", "Fiendish", "Close"]
  expect_same_as_one_click(tab, controls, () => {
    reopen_game(tab, "1", json.encode(diary))
    tab.click("Seasons")
    expect tab.count(css(".picker :is(a, button)")) == controls.size
  })
}

test "on a season's last card, a double click does just what one click does" {
  set_time_limit(2m)
  (moves, controls) = each<(List<Size>, List<Text>)>(
    (
      [9, 17, 7, 0],
      [
        "Next season",
        "Try for gold",
        "Show the answer",
        "Copy a link for a friend",
        "See the comb",
      ],
    ),
    ([9, 10, 10, 10], ["Try again", "Show the answer", "See the comb"]),
  )
  var diary = diary_with(:begun)
  diary.record("1", replay(chapters[0].season.puzzle, moves) else panic("a move was refused"))
  tab = open_tab("/")
  expect_same_as_one_click(tab, controls, () => {
    reopen_game(tab, "1", json.encode(diary))
    expect tab.count(css(".ending :is(a, button)")) == controls.size
  })
}

test "a double click on a season that's won doesn't go on to the next, or put its card away" {
  (control, across) = each(("Next season", 0.25), ("See the comb", 0.08))
  season = chapters[8].season
  var diary = Diary()
  diary.record("9", replay(season.puzzle, season.solution) else panic("a move was refused"))
  tab = open_game("9", diary: json.encode(diary))
  under = tab.bounding_box(control)
  tab.visit("/?season=1")
  tab.click("Seasons")
  link = css(".picker a", showing: "9. The Village Fair")
  box = tab.bounding_box(link)
  tab.point_at(link, under.x + under.width * across - box.x, under.y + under.height / 2.0 - box.y)
  tab.double_click(link)
  expect tab.address() == "/?season=9" and tab.is_visible("Gold rosette!")
}
