// Steps and questions that the page's tests share.
import test_tabs { BrowserTab, TabStorageArea, css, open_blank_tab, wait }
import ./diaries { diary_of, entry }
import ./diary { Diary }

pub const diary_key = "a-year-of-honey.diary"

// Opens a season in a new tab. A test that needs nothing set up first can call `open_tab`.
// `earlier` is an earlier release's diary, and if either diary is left out, whatever is stored
// stays.
pub fn open_game(
  season: Str = "1",
  diary: Str? = none,
  earlier: Str? = none,
  has_touch_screen: Bool = false,
  has_reduced_motion: Bool = false,
) -> BrowserTab {
  tab = open_blank_tab()
  if has_touch_screen { tab.add_touch_screen() }
  if has_reduced_motion { tab.set_reduced_motion(true) }

  // A test can't reach the storage until the page has been there.
  if diary is not none or earlier is not none { tab.visit("/") }
  if diary is not none { store_diary(tab, diary) }
  if earlier is not none { store_diary(tab, earlier, area: :local) }
  tab.visit("/?season={season}")
  tab
}

// Starts again from this diary, in a tab that's already open.
pub fn reopen_game(tab: BrowserTab, season: Str, diary: Str) {
  store_diary(tab, diary)
  tab.visit("/?season={season}")
}

// The page takes this as another tab's save, unless it isn't heard, as by a tab that's frozen.
pub fn store_diary(
  tab: BrowserTab,
  text: Str?,
  area: TabStorageArea = :unsent,
  is_heard: Bool = true,
) {
  tab.store(area, diary_key, text, is_heard: is_heard)
}

pub fn saved_text(tab: BrowserTab) -> Text? { tab.stored(:unsent, diary_key) }
pub fn saved_diary(tab: BrowserTab) -> Diary { Diary.read(saved_text(tab) else "") else Diary() }

pub fn cell(number: Int) -> Text { css("#cell-{number}") }

// Clicks each of these cells, and lets the bees finish each time.
pub fn harvest(tab: BrowserTab, cells: [Int]) {
  for number in cells {
    tab.click(cell(number))
    wait(3s)
  }
}

pub fn status(tab: BrowserTab) -> List<Text> { tab.texts(css(".controls [role=status] p")) }

pub const warning: List<Text> = [
  "A hint ends this season’s chance of a star.",
  "Press Hint again to take one.",
]

pub const unsaved_notice = "Your play isn’t being saved."
pub const damage_notice = "Some of your saved play couldn’t be read."

// The honey that's drawn under each cell's button, as letters in the order of the cells.
pub fn drawn_honey(tab: BrowserTab, picture: Str = ".board") -> Text {
  var letters = ""
  for number in 0..tab.count(css(".target")) {
    place = tab.attribute(cell(number), "transform") else panic("a cell has no place")
    for honey in ["clover", "lime", "heather"] {
      drops = tab.count(css("{picture} .cell[transform='{place}'] .drop.{honey}"))
      letters.add(honey.first_bytes(1).repeat(drops))
    }
  }

  letters
}

// The names of the card's rosette and star, and what it says of hints.
pub fn card(tab: BrowserTab) -> List<Text> {
  awards = List.filled_by(
    tab.count(css(".ending [role=img]")),
    at => tab.name_of(css(".ending [role=img]:nth-child({at + 1})")),
  )
  awards + tab.texts(css(".ending .hints"))
}

// What the list of seasons shows, as in "1 gold".
pub fn rosettes(tab: BrowserTab) -> List<Text> { listed(tab, "prize") }
pub fn stars(tab: BrowserTab) -> List<Text> { listed(tab, "star") }

fn listed(tab: BrowserTab, award: Str) -> List<Text> {
  tab.click("Seasons")
  var shown = List<Text>()
  for number in 1..=12 {
    for color in ["blue", "gold"] {
      if tab.count(css(".picker li:nth-child({number}) .{award}.{color}")) > 0 {
        shown.push("{number} {color}")
      }
    }
  }

  tab.click("Close")
  shown
}

// Between them, these show every control on the page. Each has the season that's open, its moves,
// and any keys that are pressed next.
pub table Scene | season: Str  | moves: List<Int> | keys: Str {
  begun         | "1"          | [9]              | ""
  dead_end      | "1"          | [9, 10, 10]      | "h h"
  lost          | "1"          | [9, 10, 10, 10]  | ""
  won_blue      | "1"          | [9, 17, 7, 0]    | ""
  won_wild      | "gentle-1"   | [1, 3, 0, 0]     | ""
  won_daily     | "2027-03-01" | [6, 4, 0, 0, 1]  | ""
  bad_link      | "13"         | []               | ""
  seasons       | "1"          | [9]              | "s"
  help          | "1"          | [9]              | "?"
  answer        | "1"          | [9, 10, 10, 10]  | "tab tab enter enter"
}

// The scene's season has been won before, in 3 harvests. `others` are more of the diary's entries.
pub fn enter_scene(tab: BrowserTab, scene: Scene, others: [Text]) {
  played = entry(scene.season, moves: scene.moves, best: 3)
  reopen_game(tab, scene.season, diary_of([played] + others))
  for key in scene.keys.words() { tab.press(key) }
}

// Calls `act` once for each control that Tab stops at, with the scene shown afresh and the focus on
// that control. So a control that's added later is tried too.
pub fn at_each_control(tab: BrowserTab, scene: Scene, others: [Text], act: fn()) {
  enter_scene(tab, scene, others)
  is_dialog = tab.count(css("dialog")) > 0
  (scope, first) = if is_dialog { ("dialog", "Close") } else { (".page", "Sound") }
  for stop in 0..tab.count(css("{scope} :is(a, button:enabled, [tabindex='0'])")) {
    enter_scene(tab, scene, others)
    tab.focus(first)
    for _ in 0..stop { tab.press("tab") }
    expect tab.count(css(":focus")) == 1
    act()
  }
}
