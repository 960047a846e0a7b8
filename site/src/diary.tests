import ./almanac { chapters }
import ./progress { chapter_rosette }

fn first_puzzle() -> Puzzle { chapters[0].season.puzzle }

fn played(moves: [Cell]) -> Game {
  replay(first_puzzle(), moves) else panic("a move was refused")
}

test "a rosette turns from blue to gold, and outlasts a worse game" {
  var diary = Diary {}
  diary.record("1", played([9]))
  expect chapter_rosette(diary, 0) is none and diary.game("1", first_puzzle()) == played([9])
  diary.record("1", played([9, 17, 7, 0]))
  expect chapter_rosette(diary, 0) == :blue
  diary.record("1", played([9, 17, 0]))
  diary.record("1", played([9, 17, 7, 0]))
  diary.record("1", played([]))
  expect chapter_rosette(diary, 0) == :gold and chapter_rosette(diary, 1) is none
}

test "a star turns from blue to gold, but only before the season's first hint" {
  var diary = Diary {}
  diary.record("1", played([9, 17]))
  expect diary.star("1", 3) is none
  diary.record("1", played([9, 17, 7, 0]))
  expect diary.star("1", 3) == :blue

  var hinted = copy diary
  hinted.count_hint("1", first_puzzle())
  hinted.record("1", played([9, 17, 0]))
  expect hinted.star("1", 3) == :blue and chapter_rosette(hinted, 0) == :gold
  expect hinted.hints("1") == 1

  diary.count_hint("2", chapters[1].season.puzzle)
  diary.record("1", played([9, 17, 0]))
  diary.record("1", played([9, 17, 7, 0]))
  expect diary.star("1", 3) == :gold and diary.hints("1") == 0
}

test "saved moves that the rules refuse give a fresh game" {
  var diary = Diary {}
  diary.entries["1"] = Entry { moves: [9, 400] }
  expect diary.game("1", first_puzzle()) == played([])
}
