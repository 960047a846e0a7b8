// Steps and questions that the page's tests share.
import test_tabs { BrowserTab, css, wait }

pub const screen_sizes = [(320, 640), (390, 800), (768, 1024), (844, 390), (1280, 720)]

pub fn cell(number: Int) -> Text { css("#cell-{number}") }

// Clicks each of these cells, and lets the bees finish each time.
pub fn harvest(tab: BrowserTab, cells: [Int]) {
  for number in cells {
    tab.click(cell(number))
    wait(3s)
  }
}

pub fn status(tab: BrowserTab) -> List<Text> { tab.texts(css(".controls [role=status] p")) }

// The honey that's drawn under each cell's button, as letters in the order of the cells.
pub fn drawn_honey(tab: BrowserTab, picture: Str = ".board") -> Text {
  var letters = ""
  for number in 0..tab.count(css(".target")) {
    place = tab.attribute(cell(number), "transform") else panic("a cell has no place")
    for honey in ["clover", "lime", "heather"] {
      drops = tab.count(css("{picture} .cell[transform='{place}'] .drop.{honey}"))
      letters.add(honey.first_bytes(1).repeat(drops))
    }
  }

  letters
}
