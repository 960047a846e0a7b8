// A finger is on the screen for a moment, and the page can change under it.
import test_tabs { BrowserTab, css, wait }
import ./diaries { diary_of, entry }
import ./helpers { cell, open_game, saved_text, status, store_diary }

with test_tabs

test "if the game changes while a finger is down, lifting it only looks" {
  set_time_limit(3m)

  // The finger comes down on the lost game's card, or on the patch that the look ahead shows.
  moves = each<List<Int>>([9, 10, 10, 10], [9])
  is_by_key = each(false, true)
  tab = open_game(diary: diary_of([entry("1", moves: moves)]), has_touch_screen: true)
  if moves == [9] {
    tab.tap(cell(15))
    expect tab.texts(css(".forecast h2")) == ["If you take 4 heather"]
    tab.finger_down(css(".board"), -52.0, 0.0)
  } else {
    tab.finger_down(css(".ending"), 60.0, 20.0)
  }

  if is_by_key { tab.press("r") } else { store_diary(tab, diary_of([entry("1")])) }
  tab.finger_up()
  wait(3s)
  expect status(tab)[1] == "2 orders to fill in 4 months."
  expect tab.texts(css(".forecast h2")) == ["If you take 4 lime"]
}

test "a slow second tap or click on Back to September leaves the game as the first did" {
  set_time_limit(3m)
  (width, height) = each((390, 800), (375, 667), (844, 390), (1280, 800))
  is_by_finger = width < 1280
  tab = open_game("12", has_touch_screen: is_by_finger)
  tab.resize(width, height)
  for pause in [460ms, 1s] {
    store_diary(tab, diary_of([entry("12", moves: [20, 24, 26, 10, 3, 30, 0, 0], hints: 1)]))
    wait(1s)
    if is_by_finger { tab.tap("Hint") } else { tab.click("Hint") }
    wait(1s)
    button = tab.bounding_box("Back to September")
    for _ in 0..2 {
      press_at(tab, button.x + 20.0, button.y + button.height / 2.0, is_by_finger)
      wait(pause)
      expect saved_text(tab) is some(text) and text.contains(`"moves":[20,24,26,10,3,30]`)
    }
  }
}

fn press_at(tab: BrowserTab, x: F64, y: F64, is_by_finger: Bool) {
  if is_by_finger {
    tab.finger_down(css(".page"), x, y)
    tab.finger_up()
  } else {
    tab.point_at(css(".page"), x, y)
    tab.pointer_down()
    tab.pointer_up()
  }
}
