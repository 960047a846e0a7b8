// The layouts that the top of style.css lists.
const main_sheet: [u8] = embed "../style.css"
const source_files = embed "../src/"

fn sheets() -> List<Text> {
  scoped = source_files.filter(((name, _)) => name.ends_with(".css"))
  scoped.map(((_, bytes)) => Text(bytes.utf8_lossy())) + [main_sheet.utf8_lossy()]
}

test "each query about the window's size names its layout, and a layout's copies are the same" {
  var queries = Map<Text, Text>()
  for sheet in sheets() {
    pieces = sheet.split_text("\n@media ").list()
    for at in 1..pieces.size {
      query = pieces[at].cut('{').0
      if not query.contains("width") and not query.contains("height") { continue }
      comment = pieces[at - 1].lines().last() else ""
      name = (comment.strip_prefix("/* Layout: ") else panic("it has no name")).cut('.').0
      expect queries.get_or_insert(name, query) == query
    }
  }

  expect queries.keys().sorted()
    == ["compact", "half screen", "short", "side by side", "small card"]
}
