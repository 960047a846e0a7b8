import test_tabs { BrowserTab, css, open_tab, role, wait }
import ./diaries { diary_of, entry }
import ./helpers {
  cell, drawn_honey, enter_scene, harvest, open_game, reopen_game, rosettes, saved_diary,
  saved_text, stars, status, store_diary,
}

with test_tabs

const button = "Show the answer"

const star_warning =
  "The answer is a hint, and ends this season’s chance of a star. Press again to see it."

fn captions(tab: BrowserTab) -> List<Text> { tab.texts(css(".answer figcaption")) }
fn figure(month: Int) -> Text { ".answer li:nth-child({month + 1})" }

fn numbers(tab: BrowserTab, target: Str, attribute: Str) -> List<F64> {
  text = tab.attribute(target, attribute) else panic("it has no such attribute")
  text.replace("(", " ").replace(")", " ").words().list().filter_map(word => word.to_float())
}

// A cell is inside the outline if a line to the right from its center crosses an odd number of
// walls.
fn outlined(tab: BrowserTab, month: Int) -> List<Int> {
  walls = numbers(tab, css("{figure(month)} .outline .shadow"), "d")
  List.filled_by(tab.count(css(".target")), number => Int(number)).filter(number => {
    [x, y] = numbers(tab, cell(number), "transform") else panic("a cell has a place")
    walls.chunks(4).list().count(wall => wall[0] > x and (wall[1] < y) != (wall[3] < y)) % 2 == 1
  })
}

// Each comb's honey, and the cells that it outlines.
fn pictures(tab: BrowserTab) -> List<(Text, List<Int>)> {
  List.filled_by(
    tab.count(css(".answer li")),
    month => (drawn_honey(tab, picture: figure(month)), outlined(tab, month)),
  )
}

test "a lost season shows its answer, and the keys lead back to the same card and game" {
  set_time_limit(2m)
  tab = open_tab("/")
  harvest(tab, [9, 10, 10])
  for _ in 0..2 { tab.press("h") }
  harvest(tab, [10])
  (saved, calendar) = (saved_text(tab), tab.texts(css(".calendar .past small")))
  tab.click(button)
  expect tab.name_of(role(:dialog)) == "One way to gold"
  expect captions(tab)
    == ["May: 4 lime fills an order", "June: 1 lime", "July: 5 clover fills an order"]
  expect pictures(tab) == [
    ("ccchchclclhllhlhhl", [9, 11, 12, 14]),
    ("ccchchclchllhllhhl", [17]),
    ("ccchchclchllhllhhc", [0, 1, 2, 4, 17]),
  ]

  // The page's shortcuts don't reach the game from in here.
  for key in ["u", "r", "h", "escape"] { tab.press(key) }
  expect captions(tab).is_empty() and tab.is_focused(button)
  expect calendar.size == 4 and tab.texts(css(".calendar .past small")) == calendar
  tab.reload()
  expect tab.texts(css(".calendar .past small")) == calendar and rosettes(tab).is_empty()
  expect saved_text(tab) == saved

  tab.press_in("Try again", "enter")
  for number in [9, 17, 0] {
    tab.press_in(cell(number), "enter")
    wait(3s)
  }

  expect tab.is_visible("Gold rosette!") and not tab.is_visible(button)
}

test "a blue rosette's card shows the answer, and stays blue" {
  diary = diary_of([entry("2", moves: [5, 6, 14, 3, 6], best: 5, hints: 3)])
  tab = open_game("2", diary: diary)
  tab.click(button)
  expect captions(tab) == [
    "May: 2 heather",
    "June: 4 lime fills an order",
    "July: 5 clover fills an order",
    "August: 6 heather fills an order",
  ]
  tab.click("Close")
  expect tab.name_of(css(".ending .prize")) == "Blue rosette" and rosettes(tab) == ["2 blue"]
  expect saved_text(tab) == diary
}

test "in a wild and a daily comb, following the pictures gives each in turn, and then gold" {
  set_time_limit(3m)
  (season, months) =
    each(("gentle-1", "May June July August"), ("2027-03-01", "April May June July August"))
  lost = diary_of([
    entry("gentle-1", moves: [0, 0, 0, 0, 0], hints: 1),
    entry("2027-03-01", moves: [0, 0, 0, 0, 0, 0], hints: 2),
  ])
  tab = open_game(season, diary: lost)
  tab.click(button)
  expect captions(tab).map(caption => Text(caption.cut(':').0)).join(" ") == months
  shown = pictures(tab)
  tab.click("Close")
  tab.click("Try again")
  for (honey, patch) in shown {
    expect drawn_honey(tab) == honey
    harvest(tab, patch[patch.size - 1..])
  }

  expect tab.name_of(css(".ending .prize")) == "Gold rosette"
}

test "with no hint yet, the answer warns and then counts as one, so copying it earns no star" {
  set_time_limit(2m)
  (moves, kept) = each<(List<Int>, List<Text>)>(([9, 10, 10, 10], []), ([9, 17, 7, 0], ["1 blue"]))
  tab = open_tab("/")
  harvest(tab, moves)
  tab.click(button)
  words = if kept.is_empty() { star_warning } else { star_warning.replace("a star", "a gold star") }
  expect tab.texts(css(".ending p")) == [words] and captions(tab).is_empty()
  expect saved_diary(tab).hints("1") == 0
  for _ in 0..2 {
    tab.click(button)
    expect captions(tab).size == 3 and saved_diary(tab).hints("1") == 1
    tab.click("Close")
    expect not tab.is_visible(words) and tab.count(css(".calendar .past")) == 4
    expect rosettes(tab) == kept
  }

  other = open_tab("/?season=1")
  other.click("Start over")
  harvest(other, [9, 17, 0])
  expect other.is_visible("With 1 hint.") and rosettes(other) == ["1 gold"] and stars(other) == kept
}

test "the warning alone costs nothing, and once there's a gold star there's none" {
  set_time_limit(2m)
  tab = open_game("1", diary: diary_of([entry("1", moves: [9, 10, 10, 10])]))
  tab.click(button)
  tab.click("Try again")
  harvest(tab, [9, 17, 0])
  expect stars(tab) == ["1 gold"]
  tab.click("Start over")
  harvest(tab, [9, 10, 10, 10])
  expect not tab.is_visible(star_warning)
  tab.click(button)
  expect captions(tab).size == 3 and saved_diary(tab).hints("1") == 1
  tab.click("Close")
  expect stars(tab) == ["1 gold"]
}

const lost_unaided =
  diary_of([entry("1", moves: [9, 10, 10, 10]), entry("2", moves: [0, 0, 0, 0, 0])])

test "Tab and Enter lead from the card to the answer" {
  tab = open_tab("/")
  enter_scene(tab, :answer, [entry("2")])
  expect captions(tab).size == 3 and tab.is_focused("Close")
}

test "a held key is one press, which warns, opens the answer or shuts it" {
  tab = open_game("1", diary: lost_unaided)
  (opener, closer) = each(("enter", "enter"), ("space", "escape"))
  tab.focus(button)
  for (key, combs, hints) in [(opener, 0, 0), (opener, 3, 1), (closer, 0, 1)] {
    tab.key_down(key)
    for _ in 0..3 { tab.key_repeat(key) }
    tab.key_up(key)
    expect captions(tab).size == combs and saved_diary(tab).hints("1") == hints
  }

  expect tab.is_focused(button)
}

test "a double click is one press, wherever its second half lands" {
  set_time_limit(3m)
  tab = open_tab("/")
  played = each(
    entry("1", moves: [9, 10, 10, 10]),
    entry("1", moves: [9, 17, 7, 0]),
    entry("1", moves: [9, 17, 7, 0], best: 4, unaided: 4),
  )
  for (width, height) in [(375, 667), (844, 390), (1280, 800), (1920, 1600)] {
    tab.resize(width, height)
    reopen_game(tab, "1", diary_of([played]))
    wait(1s)
    place = tab.bounding_box(button)
    for (control, combs, hints) in [(button, 0, 0), (button, 3, 1), ("Close", 0, 1)] {
      // The warning mustn't bring another button under the pointer.
      if control == button { expect tab.bounding_box(button) == place }
      tab.double_click(control)
      wait(1s)
      expect captions(tab).size == combs and saved_diary(tab).hints("1") == hints
    }

    expect tab.is_visible(button) and tab.count(role(:dialog)) == 0
  }
}

test "the answer's warning and Hint's don't stand in for each other" {
  tab = open_game("1", diary: lost_unaided)
  for control in each(["Hint", button], [button, "Hint"]) { tab.click(control) }
  expect tab.is_visible(star_warning) and saved_diary(tab).hints("1") == 0

  // Once a hint is taken, there's nothing left to warn of.
  tab.click("Hint")
  expect not tab.is_visible(star_warning)
  tab.click(button)
  expect captions(tab).size == 3 and saved_diary(tab).hints("1") == 1
}

test "Back, a reload or another tab's move takes the warning or the answer away for good" {
  set_time_limit(2m)
  presses = each(1, 2)
  tab = open_game("2", diary: lost_unaided)
  tab.click("Seasons")
  tab.click("1. The Back Garden")
  for _ in 0..presses { tab.click(button) }
  expect if presses == 1 { tab.is_visible(star_warning) } else { captions(tab).size == 3 }
  match each("back", "reload", "move") {
    "back" => {
      tab.back()
      expect tab.is_visible("The Allotments")
        and captions(tab).is_empty()
        and not tab.is_visible(star_warning)
      tab.forward()
    }
    "reload" => tab.reload()
    else => {
      other = open_tab("/?season=1")
      other.click("Undo")
      expect captions(tab).is_empty()
      harvest(other, [10])
    }
  }

  expect tab.is_visible(button) and captions(tab).is_empty() and not tab.is_visible(star_warning)
  expect saved_diary(tab).hints("1") == presses - 1 and saved_diary(tab).hints("2") == 0
}

test "a frozen tab counts no answer for a game that has gone, and doesn't bring that game back" {
  tab = open_game("1", diary: lost_unaided)
  tab.click(button)
  newer = each(
    diary_of([entry("1", moves: [9])]),
    diary_of([entry("1", moves: [9, 17, 0], best: 3, unaided: 3)]),
  )
  store_diary(tab, newer, is_heard: false)
  tab.click(button)
  expect captions(tab).is_empty() and not tab.is_visible(button)
  expect saved_text(tab) == newer
}

test "with full storage the answer still shows, and that tab still earns no star" {
  tab = open_game("1", diary: lost_unaided)
  tab.set_storage_full(true)
  for _ in 0..2 { tab.click(button) }
  expect captions(tab).size == 3
  tab.click("Close")
  tab.set_storage_full(false)
  tab.click("Try again")
  harvest(tab, [9, 17, 0])
  expect saved_diary(tab).hints("1") == 1 and stars(tab).is_empty()
}

test "seeing the answer leaves a hint that's showing, and its way back" {
  set_time_limit(2m)
  tab = open_tab("/")
  harvest(tab, [9, 10, 10, 10])
  for _ in 0..2 { tab.press("h") }
  tab.click(button)
  expect captions(tab).size == 3
  tab.click("Close")
  expect status(tab)[0] == "The orders can’t all be filled from here."
  expect saved_diary(tab).hints("1") == 1
  tab.click("Back to June")
  expect tab.count(css(".ending")) == 0
  expect saved_text(tab) == `{"entries":{"1":{"moves":[9],"hints":1}}}`
}
