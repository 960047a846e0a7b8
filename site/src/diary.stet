// What's kept between visits: the moves in each season that's been tried, and the best result.
import json { Json }
import ./almanac { chapters }
import ./choice { ChapterIndex, Choice }
import ./frame { Cell }
import ./game { Game, Puzzle, replay }

// `best` is the fewest harvests in which the player has filled every order.
pub data Entry { moves: List<Cell> = [], best: Size? = none }
Entry is Json

pub data Diary { entries: Map<Text, Entry> = Map() }
Diary is Json

// Only moves are saved, and never a comb, so what's loaded has been through the rules. Moves that
// the rules refuse give a fresh game.
pub fn Diary.game(self, name: Str, puzzle: Puzzle) -> Game {
  entry = @entries.get(name) else return Game(puzzle)
  replay(puzzle, entry.moves) else Game(puzzle)
}

pub fn Diary.best(self, name: Str) -> Size? { @entries.get(name)?.best }

pub fn Diary.record(edit self, name: Str, game: Game) {
  // A result that has been earned is never lost or made worse, in this season or in any other.
  claim every other: Text {
    if old @best(other) is some(was) { @best(other) is some(now) and now <= was }
  }

  // Only a win sets a result.
  claim if game.is_won() {
    @best(name) == min(game.harvests.size, old @best(name) else game.harvests.size)
  } else {
    @best(name) == old @best(name)
  }

  var best = @best(name)
  if game.is_won() { best = min(game.harvests.size, best else game.harvests.size) }
  @entries[name] = Entry { moves: game.moves(), best }
}

pub table Rosette | title: Str {
  blue            | "Blue rosette"
  gold            | "Gold rosette"
}

pub fn rosette_for(harvests: Size, par: Size) -> Rosette {
  if harvests <= par { :gold } else { :blue }
}

pub fn Diary.chapter_rosette(self, index: ChapterIndex) -> Rosette? {
  rosette_for(try @best(Choice.chapter(index).name()), chapters[index].season.par())
}

// The first chapter without a rosette, looking from `from` onward and then from the start.
pub fn Diary.next_chapter(self, from: Size) -> Choice? {
  for step in 0..chapters.size {
    index = (from + step) % chapters.size
    if @chapter_rosette(index) is none { return :chapter(index) }
  }

  none
}
