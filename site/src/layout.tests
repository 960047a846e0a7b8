// Where things are on the screen, at many sizes.
import test_tabs { BoundingBox, BrowserTab, css, open_tab, wait }
import ./diaries { diary_of, entry }
import ./helpers { cell, harvest, open_game, status, store_diary, unsaved_notice, warning }

with test_tabs

const screen_sizes = [(320, 640), (390, 800), (768, 1024), (844, 390), (1280, 720)]
const phone_sizes = [(375, 667), (390, 800), (844, 390)]

// How many of these are wholly on the screen. Words that are only for a screen reader don't count.
fn count_in_view(tab: BrowserTab, selector: Str, width: Int, height: Int) -> Int {
  tab.bounding_boxes(css(selector)).count(
    box => box.width > 8.0
      and box.x >= 0.0
      and box.y >= 0.0
      and box.x + box.width <= F64(width)
      and box.y + box.height <= F64(height)
  )
}

test "the largest season fits each size of screen, with nothing over the comb" {
  tab = open_tab("/?season=12")
  for (width, height) in screen_sizes {
    tab.resize(width, height)
    expect not tab.overflows_horizontally(css("html"))
    comb = tab.bounding_box(css(".board .rim"))
    expect comb.width > 240.0
    expect not tab.bounding_boxes(css(".panel, .controls")).any(box => box.overlaps(comb))
  }
}

test "a phone shows all that season 12 is played with" {
  tab = open_game("12", has_touch_screen: true)
  for (width, height) in phone_sizes {
    tab.resize(width, height)
    parts = [
      ".target", ".calendar .token", ".par", ".jar", ".forecast", ".controls p", ".buttons button",
    ]
    expect parts.map(part => count_in_view(tab, part, width, height)) == [60, 8, 1, 4, 1, 2, 3]
    expect tab.texts(css(".calendar .month")).join(" ") == "Mar Apr May Jun Jul Aug Sep Oct"
    expect tab.texts(css(".par")) == ["Finish in September for a gold rosette."]
  }
}

const essentials = [
  ".board .rim", ".target", ".calendar :is(.month, .token)", ".par", ".jar", ".orders strong",
  ".forecast, .forecast > *", ".controls p", ".buttons button", ".masthead button",
]

fn expect_all_in_view(tab: BrowserTab) {
  for (width, height) in phone_sizes {
    tab.resize(width, height)
    page = tab.bounding_box(css(".page"))
    expect page.y == 0.0 and page.height <= F64(height)
    expect not tab.overflows_horizontally(css("html, .panel, .forecast > *"))
    for part in essentials {
      expect count_in_view(tab, part, width, height) == tab.count(css(part))
    }

    expect tab.bounding_box(css(".board .rim")).width > 240.0
    boxes = tab.bounding_boxes(css(".masthead, .heading, .side .panel, .board .rim, .controls"))
    for at, box in boxes { expect not boxes[..at].any(other => other.overlaps(box)) }
  }
}

test "in every season, a phone shows everything at once, also after a harvest and with a hint" {
  set_time_limit(24m)
  tab = open_game("12", has_touch_screen: each(true, false), has_reduced_motion: true)
  chosen = List.filled_by(12, index => "{index + 1}")
  for season in chosen + ["2027-09-30", "gentle-1", "fiendish-4294967295"] {
    tab.visit("/?season={season}")
    expect_all_in_view(tab)
    tab.press_in(cell(0), "enter")
    wait(1s)
    for _ in 0..4 { tab.press("h") }
    expect tab.count(css(".calendar .past")) == 1 and tab.count(css(".prospect")) == 1
    expect_all_in_view(tab)
  }
}

test "the longest messages, and the notice of a damaged diary, fit on a phone too" {
  set_time_limit(2m)
  (season, moves, button) = each<(Text, List<Int>, Text)>(
    ("1", [7, 7, 7], "Back to June"),
    ("12", [20, 24, 26, 10, 3, 30, 0], "Back to September"),
    ("12", [20, 24, 26, 10, 3, 30, 0, 0], "Back to September"),
  )
  damaged = diary_of([entry(season, moves: moves), `"2":null`])
  tab = open_game(season, diary: damaged, has_touch_screen: true)
  expect tab.count(css(".notice")) == 1
  expect_all_in_view(tab)
  for _ in 0..2 { tab.press("h") }
  expect tab.is_visible(button)
  expect_all_in_view(tab)
}

const played_with = ".board, .heading, .panel, .controls p, .buttons button, .masthead button"

test "at any size, the notice of unsaved play is at the top, and covers and moves nothing" {
  set_time_limit(3m)
  tab = open_tab("/?season=1")
  tab.set_dark_mode(each(false, true))
  sizes = phone_sizes[..] + screen_sizes + [(737, 600), (768, 730), (900, 600), (1280, 800)]
  var places = List<List<BoundingBox>>()
  for is_full in [true, false] {
    tab.set_storage_full(is_full)
    tab.press("r")
    tab.press_in(cell(9), "enter")
    wait(3s)
    expect tab.is_visible(unsaved_notice) == is_full
    for at, (width, height) in sizes {
      tab.resize(width, height)
      boxes = tab.bounding_boxes(css(played_with))
      if not is_full {
        expect boxes == places[at]
        continue
      }

      places.push(boxes)
      expect count_in_view(tab, ".masthead .notice", width, height) == 1
      expect not boxes.any(box => box.overlaps(tab.bounding_box(css(".notice"))))
      expect not tab.overflows_horizontally(css("html, .notice"))
    }
  }
}

test "season 12 fits on a phone during the warning and each step of a hint" {
  set_time_limit(3m)
  (moves, first_step) = each<(List<Int>, Text)>(
    ([], "There’s still a way to gold."),
    ([20, 24, 26, 10, 3, 30], "There’s still a way to gold."),
    ([20, 24, 26, 10, 3, 30, 3], "Gold was lost by the harvest in September."),
  )
  tab = open_game("12", diary: diary_of([entry("12", moves: moves)]), has_touch_screen: true)
  for start in [warning[0], first_step, "Fill ", "Try the "] {
    tab.tap("Hint")
    wait(1s)
    expect status(tab)[0].starts_with(start)
    expect_all_in_view(tab)
  }
}

test "the longer warning under a blue star fits on a phone" {
  set_time_limit(2m)
  blue_star = diary_of([entry("12", best: 8, unaided: 8)])
  tab = open_game("12", diary: blue_star, has_touch_screen: true)
  tab.tap("Hint")
  expect status(tab)[0].ends_with("a gold star.")
  expect_all_in_view(tab)
}

fn expect_card_fits(tab: BrowserTab) {
  for (width, height) in phone_sizes {
    tab.resize(width, height)
    parts = ".ending, .ending :is([role=img], a, button)"
    expect count_in_view(tab, parts, width, height) == tab.count(css(parts))
    for other in tab.bounding_boxes(css(".side .panel, .controls, .masthead button")) {
      expect not tab.bounding_boxes(css(parts)).any(box => box.overlaps(other))
    }
  }
}

test "on each size of touch screen, nothing lies over a season's last card" {
  set_time_limit(3m)
  tab = open_game(has_touch_screen: true)
  harvest(tab, each<List<Int>>([9, 17, 7, 0], [9, 17, 0], [9, 10, 10, 10]))
  for (width, height) in screen_sizes {
    tab.resize(width, height)
    card = tab.bounding_box(css(".ending"))
    expect card.x >= 0.0 and card.x + card.width <= F64(width)
    for across in [0.2, 0.5, 0.8] {
      for down in [4.0, card.height / 2.0, card.height - 4.0] {
        // This step fails if anything else is at that point.
        tab.point_at(css(".ending"), card.width * across, down)
      }
    }
  }
}

test "a card with a star and a count of hints fits on a phone, and covers only the comb" {
  set_time_limit(2m)
  (season, moves) = each<(Text, List<Int>)>(
    ("12", [20, 24, 26, 10, 3, 30, 2]),
    ("1", [9, 17, 7, 0]),
    ("12", [0, 0, 0, 0, 0, 0, 0, 0]),
  )
  played = entry(season, moves: moves, best: 7, unaided: 8, hints: 100)
  tab = open_game(season, diary: diary_of([played]), has_touch_screen: true)
  wait(1s)
  expect_all_in_view(tab)
  expect_card_fits(tab)
  tab.tap("See the comb")
  expect tab.count(css(".ending")) == 0
  expect_all_in_view(tab)
}

test "the tallest cards that offer the answer fit on a phone, also with its warning" {
  set_time_limit(3m)
  (season, moves, title) = each<(Text, List<Int>, Text)>(
    ("12", [20, 24, 26, 10, 3, 30, 3, 2], "A whole year of honey!"),
    ("12", [0, 0, 0, 0, 0, 0, 0, 0], "The blossom is over"),
    ("gentle-0", [0, 10, 12, 5, 3], "Blue rosette!"),
  )
  tab = open_game(season, has_touch_screen: true)
  others = List.filled_by(11, index => entry("{index + 1}", best: 7))
  for hints in [100, 0] {
    played = entry(season, moves: moves, best: 8, unaided: 8, hints: hints)
    store_diary(tab, diary_of(others + [played]))
    wait(1s)
    if hints == 0 { tab.tap("Show the answer") }
    expect tab.is_visible(title) and tab.is_visible(css(".ending [role=alert]")) == (hints == 0)
    expect_card_fits(tab)
  }
}

const season_12_lost = diary_of([entry("12", moves: [0, 0, 0, 0, 0, 0, 0, 0], hints: 9)])

test "on a phone, each of season 12's seven answering combs can be scrolled to, and never sideways" {
  set_time_limit(4m)
  (width, height) = phone_sizes[each(0..phone_sizes.size)]
  tab = open_game("12", diary: season_12_lost, has_touch_screen: true)
  wait(1s)
  expect_card_fits(tab)
  tab.resize(width, height)
  tab.tap("Show the answer")
  wait(1s)
  (captions, figures) = (tab.texts(css("figcaption")), tab.texts(css("figure")))
  expect captions.map(caption => Text(caption.cut(':').0)).join(" ")
    == "March April May June July August September"
  expect captions[0] == "March: 7 lime"
  expect captions.count(caption => caption.ends_with(" fills an order")) == 4
  expect count_in_view(tab, ".answer", width, height) == 1
  expect not tab.overflows_horizontally(css("html, .answer, .answer :is(ol, figure)"))
  frame = tab.bounding_box(css(".answer"))
  for number in 1..=7 {
    item = ".answer li:nth-child({number})"
    tab.scroll_by(css(".answer"), 0.0, tab.bounding_box(css(item)).y - frame.y - 20.0)
    wait(1s)
    box = tab.bounding_box(css(item))
    expect frame.y <= box.y and box.y + box.height <= frame.y + frame.height
    expect tab.bounding_box(css("{item} .rim")).width > 200.0
  }

  tab.reload()
  tab.tap("Show the answer")
  expect tab.texts(css("figure")) == figures
}

test "a look ahead that names three orders fits on a phone" {
  tab = open_game("12", diary: diary_of([entry("12", moves: [0, 1])]), has_touch_screen: true)
  tab.tap(cell(20))
  expect tab.texts(css(".prospect"))
    == ["Fills no order. Ready next: 16 clover, 15 lime, 13 heather."]
  expect_all_in_view(tab)
}

test "the month for gold shows at every size" {
  tab = open_tab("/?season=12")
  for (width, height) in screen_sizes {
    tab.resize(width, height)
    expect count_in_view(tab, ".par", width, height) == 1
  }
}

test "in the list, a star is beside its rosette, as wide as that, and lies over nothing" {
  set_time_limit(2m)
  diary = diary_of([entry("1", best: 3, unaided: 3), entry("2", best: 5, unaided: 5)])
  tab = open_game("12", diary: diary)
  tab.click("Seasons")
  wait(1s)
  for (width, height) in [(1280, 800), (375, 667), (320, 640), (844, 390)] {
    tab.resize(width, height)
    others = tab.bounding_boxes(css(".chapter > :is(svg, span), .chapter .prize"))
    for (number, color) in [(1, "gold"), (2, "blue")] {
      item = ".picker li:nth-child({number})"
      tile = tab.bounding_box(css(item))
      prize = tab.bounding_box(css("{item} .prize.{color}"))
      star = tab.bounding_box(css("{item} .star.{color}"))
      expect not others.any(other => other.overlaps(star))
      expect star.y == prize.y and star.width > prize.width - 0.1 and star.width > 28.0
      expect tile.x <= prize.x and star.x + star.width <= tile.x + tile.width
    }
  }
}

fn button_places(tab: BrowserTab, sizes: [(Int, Int)]) -> List<List<BoundingBox>> {
  sizes.map(((width, height)) => {
    tab.resize(width, height)
    expect not tab.overflows_horizontally(css("html, .buttons, .buttons button"))
    tab.bounding_boxes(css(".buttons button"))
  })
}

// Only the status above them may push the buttons down, and then they stay in one row.
test "whatever the buttons say, none ever comes under the place where another was" {
  set_time_limit(4m)
  (season, moves, month) = each<(Text, List<Int>, Text)>(
    ("12", [20, 24, 26, 10, 3, 30, 0, 0], "September"),
    ("12", [0, 0, 0, 0, 0, 0, 0], "March"),
    ("1", [9, 10, 10], "June"),
  )
  sizes = phone_sizes[..] + screen_sizes + [(640, 360), (737, 600), (900, 600)]
  tab = open_game(season, diary: diary_of([entry(season, moves: moves)]))
  first = button_places(tab, sizes)
  for label in ["Hint", "Back to {month}", "Hint", "Hint"] {
    tab.press_in(css(".buttons > :last-child"), "enter")
    expect tab.texts(css(".buttons button")) == ["Undo", "Start over", label]
    for at, row in button_places(tab, sizes) {
      expect row.map(box => (box.x, box.width)) == first[at].map(box => (box.x, box.width))
      expect row.all(box => box.y == row[0].y)
    }
  }
}

// The card may lie over the comb, and nothing else may overlap.
fn expect_room_for_comb(tab: BrowserTab, width: Int, height: Int) {
  tab.resize(width, height)
  comb = tab.bounding_box(css(".board .rim"))
  expect comb.width > 240.0 and comb.width > tab.bounding_box(css(".forecast .rim")).width
  expect not tab.overflows_horizontally(css("html, .side .panel"))
  others =
    tab.bounding_boxes(css(".masthead > *, .heading, .side .panel, .controls :is(p, button)"))
  for at, box in others { expect not others[..at].any(other => other.overlaps(box)) }
  for box in tab.bounding_boxes(css(".board .rim, .ending, .ending :is([role=img], a, button)")) {
    expect not others.any(other => other.overlaps(box))
  }
}

test "in half of a laptop's screen, the comb is as large as on a phone" {
  set_time_limit(2m)
  tab = open_tab("/?season=12")
  for diary in [none, some(season_12_lost)] {
    store_diary(tab, diary)
    wait(1s)
    expect tab.is_visible("The blossom is over") == (diary is not none)
    for (width, height) in [(737, 600), (740, 700), (768, 730), (800, 600), (800, 770)] {
      expect_room_for_comb(tab, width, height)
    }
  }
}

test "any window from 375x600 up has room for the comb and its card" {
  set_time_limit(6m)

  // The largest comb with the tallest card, a losing card, and a comb that has just one path.
  (season, moves) = each<(Text, List<Int>)>(
    ("12", [20, 24, 26, 10, 3, 30, 3, 2]),
    ("10", [0, 0, 0, 0, 0, 0, 0, 0]),
    ("5", []),
  )
  others = List.filled_by(12, index => "{index + 1}").filter(name => name != season)
  won = others.map(name => entry(name, best: 7))
  played = entry(season, moves: moves, best: 8, unaided: 8, hints: 100)
  tab = open_game(season, diary: diary_of(won + [played]))
  wait(1s)
  expect tab.count(css(".ending")) == if moves.is_empty() { 0 } else { 1 }

  // The layout changes at whole numbers of rems, and is tightest just past one.
  for width in [375, 1280, 1920][..] + List.filled_by(21, step => 385 + Int(step) * 32) {
    for height in [600, 770, 900, 1400] { expect_room_for_comb(tab, width, height) }
  }
}

fn is_above(box: BoundingBox, other: BoundingBox) -> Bool { box.y + box.height <= other.y }
fn is_left_of(box: BoundingBox, other: BoundingBox) -> Bool { box.x + box.width <= other.x }

test "on each side of a change of layout, the comb and the panels are in their places" {
  set_time_limit(2m)
  tab = open_tab("/?season=12")
  for (width, height, layout) in [
    (736, 700, "compact"),
    (1024, 1200, "compact"),
    (737, 700, "half screen"),
    (896, 700, "half screen"),
    (897, 700, "three columns"),
    (1025, 1200, "three columns"),
  ] {
    tab.resize(width, height)
    (comb, calendar) = (tab.bounding_box(css(".board .rim")), tab.bounding_box(css(".calendar")))
    (jars, look_ahead) = (tab.bounding_box(css(".orders")), tab.bounding_box(css(".forecast")))
    match layout {
      "compact" => {
        expect is_above(calendar, comb) and is_above(comb, jars)
        expect is_left_of(jars, look_ahead) and look_ahead.y == jars.y
      }
      "half screen" => {
        expect [calendar, jars, look_ahead].all(panel => is_left_of(comb, panel))
        expect is_above(jars, look_ahead)
      }
      else => expect is_left_of(calendar, comb) and is_left_of(comb, jars)
    }
  }
}
