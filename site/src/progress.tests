import ./diaries { diary_of, entry }

fn diary_with_wins(numbers: [Int]) -> Diary {
  text = diary_of(numbers.map(number => entry("{number}", best: 9)))
  Diary.read(text) else panic("that's a diary")
}

test "the next chapter is one that hasn't been won, until they all have" {
  diary = diary_with_wins([1, 3, 12])
  expect next_chapter(diary, from: 2) == :chapter(3)
  expect next_chapter(diary, from: 11) == :chapter(1)
  expect next_chapter(diary_with_wins(List.filled_by(12, index => index + 1))) is none
}
