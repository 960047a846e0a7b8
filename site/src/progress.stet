// How far a player has got through the twelve chosen seasons.
import ./almanac { chapters }
import ./choice { ChapterIndex, Choice }
import ./diary { Diary }
import ./rosette { Rosette, rosette_for }

pub fn chapter_rosette(diary: Diary, index: ChapterIndex) -> Rosette? {
  rosette_for(try diary.best(Choice.chapter(index).name()), chapters[index].season.par())
}

// The first chapter without a rosette, looking from `from` onward and then from the start.
pub fn next_chapter(diary: Diary, from: Size = 0) -> Choice? {
  for step in 0..chapters.size {
    index = (from + step) % chapters.size
    if chapter_rosette(diary, index) is none { return :chapter(index) }
  }

  none
}
