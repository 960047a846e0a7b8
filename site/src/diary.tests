fn first_puzzle() -> Puzzle { chapters[0].season.puzzle }

fn played(moves: [Cell]) -> Game {
  replay(first_puzzle(), moves) else panic("a move was refused")
}

test "a rosette turns from blue to gold, and outlasts a worse game" {
  var diary = Diary {}
  diary.record("1", played([9]))
  expect diary.chapter_rosette(0) is none and diary.game("1", first_puzzle()) == played([9])
  diary.record("1", played([9, 17, 7, 0]))
  expect diary.chapter_rosette(0) == :blue
  diary.record("1", played([9, 17, 0]))
  diary.record("1", played([9, 17, 7, 0]))
  diary.record("1", played([]))
  expect diary.chapter_rosette(0) == :gold and diary.chapter_rosette(1) is none
}

test "saved moves that the rules refuse give a fresh game" {
  var diary = Diary {}
  diary.entries["1"] = Entry { moves: [9, 400] }
  expect diary.game("1", first_puzzle()) == played([])
}

test "the next chapter is one that hasn't been won, until they all have" {
  var diary = Diary {}
  for number in [1, 3, 12] { diary.entries["{number}"] = Entry { best: 9 } }
  expect diary.next_chapter(2) == :chapter(3) and diary.next_chapter(11) == :chapter(1)
  for number in 1..=12 { diary.entries["{number}"] = Entry { best: 9 } }
  expect diary.next_chapter(0) is none
}

fn read_back(text: Str) -> Text? { Diary.read(text).map(diary => json.encode(diary)) }

test "a repeated name costs no result" {
  gold = `{"entries":{"1":{"moves":[],"best":3}}}`
  expect read_back(`{"entries":{"1":{"best":3},"1":{"best":4},"1":{}}}`) == gold
  expect read_back(`{"entries":{"1":{},"1":{"best":4},"1":{"best":3}}}`) == gold
  expect read_back(`{"entries":{"1":{"best":3}},"entries":{},"entries":5}`) == gold
}

type Written = sound(Entry) | anything(json.Sample)

test "among entries of any shape, just those that can be read are kept" (written: List<Written>) {
  var members = List<Text>(), expected = Diary {}
  for number, one in written {
    text = match one {
      :sound(entry) => json.encode(entry)
      :anything(sample) => sample.tree().json()
    }

    members.push("\"{number}\":{text}")
    if json.try_decode<Entry>(text) is some(entry) { expected.entries["{number}"] = entry }
  }

  expect Diary.read("\{\"entries\":\{{members.join(",")}}}") == expected
}
