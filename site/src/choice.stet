// Which season to play. Its name goes in the address, and is its key in the diary.
import time { Date }
import ./almanac { chapters }
import ./season { Season }
import ./wild { Grade }
import ./words

pub type ChapterIndex = Int where 0 <= it < chapters.size

pub type Choice = chapter(ChapterIndex) | daily(Date) | wild(Grade, u32)

pub fn Choice.name(self) -> Text {
  match self {
    :chapter(index) => "{index + 1}"
    :daily(date) => "{date}"
    :wild(grade, seed) => "{grade.name}-{seed}"
  }
}

pub fn Choice.named(name: Str) -> Choice? {
  if Date.parse(name) is some(date) { return :daily(date) }
  (first, rest) = name.cut('-')
  if rest is some(seed) {
    return :wild(try Grade.from_name(first), try u32.of(try seed.to_int()))
  }

  number = try name.to_int()
  if 1 <= number <= chapters.size { :chapter(number - 1) } else { none }
}

pub fn Choice.season(self) -> Season {
  match self {
    :chapter(index) => chapters[index].season
    // Daily seeds are negative, so that no wild comb gives a day's away.
    :daily(date) => wild.grow(:tricky, -1 - Int(date.day_number()).abs())
    :wild(grade, seed) => wild.grow(grade, Int(seed))
  }
}

pub data Heading { kicker: Text, title: Text, note: Text }

pub fn Choice.heading(self) -> Heading {
  match self {
    :chapter(index) => Heading {
      kicker: "Season {index + 1} of {chapters.size}",
      title: chapters[index].title,
      note: chapters[index].note,
    }
    :daily(date) => Heading {
      kicker: "Comb of the day",
      title: "{date.day} {words.months[Int(date.month) - 1]} {date.year}",
      note: "Everyone gets the same comb on this day.",
    }
    :wild(grade, seed) => Heading {
      kicker: "Wild comb no. {seed}",
      title: "A {grade.title} Swarm",
      note: "Fresh from a hollow tree, and checked to have a solution.",
    }
  }
}
