import test_tabs { BrowserTab, css, open_blank_tab }

with test_tabs

const phone_sizes = [(375, 667), (390, 800), (844, 390)]

fn open_on_phone(has_touch_screen: Bool) -> BrowserTab {
  tab = open_blank_tab()
  if has_touch_screen { tab.add_touch_screen() }
  tab.visit("/?season=12")
  tab
}

// How many of these are wholly on the screen. Words that are only for a screen reader don't count.
fn count_in_view(tab: BrowserTab, selector: Str, width: Int, height: Int) -> Int {
  tab.bounding_boxes(css(selector)).count(
    box => box.width > 8.0
      and box.x >= 0.0
      and box.y >= 0.0
      and box.x + box.width <= F64(width)
      and box.y + box.height <= F64(height)
  )
}

test "a phone shows all that season 12 is played with" {
  tab = open_on_phone(true)
  for (width, height) in phone_sizes {
    tab.resize(width, height)
    parts = [
      ".target", ".calendar .token", ".par", ".jar", ".forecast", ".controls p", ".buttons button",
    ]
    expect parts.map(part => count_in_view(tab, part, width, height)) == [60, 8, 1, 4, 1, 2, 3]
    expect tab.texts(css(".calendar .month")).join(" ") == "Mar Apr May Jun Jul Aug Sep Oct"
    expect tab.texts(css(".par")) == ["Finish in September for a gold rosette."]
  }
}
