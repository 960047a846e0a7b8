import /site/src/diaries { diary_of }

fn read_back(text: Str) -> Text? { Diary.read(text).map(diary => json.encode(diary)) }

test "a repeated name costs no result" {
  gold = `{"entries":{"1":{"moves":[],"best":3}}}`
  expect read_back(`{"entries":{"1":{"best":3},"1":{"best":4},"1":{}}}`) == gold
  expect read_back(`{"entries":{"1":{},"1":{"best":4},"1":{"best":3}}}`) == gold
  expect read_back(`{"entries":{"1":{"best":3}},"entries":{},"entries":5}`) == gold
}

test "of a season's two entries, the better star and the higher count are kept" {
  var entries: List<Text> = [
    `"1":{"moves":[9],"best":3,"hints":1}`,
    `"1":{"moves":[7],"best":4,"unaided":4}`,
    `"1":{"best":5,"unaided":5,"hints":6}`,
  ]
  entries.swap(0, each(0..3))
  entries.swap(1, each(1..3))
  expect read_back(diary_of(entries))
    == `{"entries":{"1":{"moves":[9],"best":3,"unaided":4,"hints":6}}}`
}

type Written = sound(Entry) | anything(json.Sample)

test "among entries of any shape, just those that can be read are kept" (written: List<Written>) {
  var members = List<Text>(), expected = Diary {}
  for number, one in written {
    text = match one {
      :sound(entry) => json.encode(entry)
      :anything(sample) => sample.tree().json()
    }

    members.push("{json.quote("{number}")}:{text}")
    if json.try_decode<Entry>(text) is some(entry) { expected.entries["{number}"] = entry }
  }

  expect Diary.read(diary_of(members)) == expected
}

const full_entry = `"moves":[9,17],"best":3,"unaided":4,"hints":2`

const full_diary =
  `{"entries":{"1":{"moves":[9,17],"best":3,"unaided":4,"hints":2},"2":{"moves":[]}}}`

fn passes_as_sound(text: Str) -> Bool { is_sound(text, Map()) }

// Leaves out punctuation, and fields that hold nothing.
fn substance(text: Str) -> Text {
  var rest = text.replace(" ", "").replace(",", "")
  for empty in [`"moves":[]`, `"best":null`, `"unaided":null`, `"hints":null`] {
    rest = rest.replace(empty, "")
  }

  rest
}

test "wherever a diary is cut or mistyped, it's found damaged or a save would write it all back" {
  expect passes_as_sound(full_diary) and passes_as_sound(`{"entries":{}}`)
  for from in 0..full_diary.size {
    for to in from..=full_diary.size {
      for typed in ["", "x", "E", "5", " ", "null"] {
        text = "{full_diary[..from]}{typed}{full_diary[to..]}"
        if not passes_as_sound(text) { continue }
        expect read_back(text) is some(saved) and substance(saved) == substance(text)
      }
    }
  }
}

test "any unknown name is damage, and costs nothing else" (name: Text, value: json.Sample) {
  if name is "moves" | "best" | "unaided" | "hints" | "entries" { return }
  member = "{json.quote(name)}:{value.tree().json()}"
  text = match each(0..3) {
    0 => full_diary.replace(full_entry, "{member},{full_entry}")
    1 => full_diary.replace(full_entry, "{full_entry},{member}")
    else => "\{{member},{full_diary[1..]}"
  }

  expect not passes_as_sound(text) and read_back(text) == full_diary
}
