// What's kept between visits: the moves in each season that's been tried, and the best result.
import json { Json }
import ./almanac { chapters }
import ./choice { ChapterIndex, Choice }
import ./frame { Cell }
import ./game { Game, Puzzle, moves_settle_game, replay }
import ./season { Season }

// `best` is the fewest harvests in which the player has filled every order.
pub data Entry { moves: List<Cell> = [], best: Size? = none }
Entry is Json

// The entries are private, so that other modules change them only through `record`.
pub type Diary { entries: Map<Text, Entry> = Map() }
  // A result that has been earned is never lost or made worse, in any season.
  claim every method {
    every season: Text {
      if old @best(season) is some(was) { @best(season) is some(now) and now <= was }
    }
  }

pub Diary is Json

pub fn Diary.new() -> Diary { Diary {} }

// Reads saved text, and leaves out each entry that can't be read. It returns none if the text isn't
// a diary at all.
pub fn Diary.read(text: Str) -> Diary? {
  claim if json.try_decode<Diary>(text) is some(sound) { identical(result, some(sound)) }

  if json.try_decode<Diary>(text) is some(sound) { return sound }
  Diary.of(try readable_entries(text))
}

fn readable_entries(text: Str) -> List<(Text, Entry)>? {
  // Without these, one entry with a repeated name or too much nesting would fail the whole text.
  options = json.Options { allow_duplicates: true, keep_deeper_raw: true }
  document = json.parse_with(text, options) catch _ { return none }
  fields = (try document.root().as_object()).list().filter(field => field.name == "entries")
  objects = fields.filter_map(field => field.value.as_object())
  if objects.is_empty() { return none }
  objects.flat_map(members => members.list()).filter_map(member => {
    (Text(member.name), try json.try_decode<Entry>(member.value.json()))
  })
}

// If a season has several entries, it gets the one with the best result.
fn Diary.of(entries: [(Text, Entry)]) -> Diary {
  // No result is lost or made worse, and no entry is lost or made up.
  claim every (name, entry) in entries {
    result.entries.has(name)
      and if entry.best is some(was) { result.best(name) is some(now) and now <= was }
  }

  claim every name, kept in result.entries { entries.has((name, kept)) }

  var diary = Diary()
  for (name, entry) in entries {
    if not diary.does_as_well_as(name, entry) { diary.entries[name] = entry }
  }

  diary
}

fn Diary.does_as_well_as(self, name: Str, entry: Entry) -> Bool {
  @entries.has(name)
    and (entry.best is not some(best) or (@best(name) is some(kept) and kept <= best))
}

// Whether every entry in this text can be read, and the rules allow the moves in this season's.
// The other seasons' moves aren't tried, since each wild comb would have to be grown.
pub fn is_all_readable(text: Str, name: Str, puzzle: Puzzle) -> Bool {
  claim result
    == (json.try_decode<Diary>(text) is some(sound) and puzzle.allows(sound.saved_moves(name)))

  diary = json.try_decode<Diary>(text) else return false
  entry = diary.entries.get(name) else return true
  replay(puzzle, entry.moves) is not none
}

spec fn Diary.saved_moves(self, name: Str) -> [Cell] {
  if @entries.get(name) is some(entry) { entry.moves } else { [] }
}

// Only moves are saved, and never a comb, so what's loaded has been through the rules. Moves that
// the rules refuse give a fresh game.
pub fn Diary.game(self, name: Str, puzzle: Puzzle) -> Game {
  spec moves = @saved_moves(name)
  claim result.is_played(puzzle, if puzzle.allows(moves) { moves } else { [] })

  entry = @entries.get(name) else return Game(puzzle)
  replay(puzzle, entry.moves) else Game(puzzle)
}

pub fn Diary.best(self, name: Str) -> Size? { @entries.get(name)?.best }

pub fn Diary.record(edit self, name: Str, game: Game) {
  // Only a win sets a result.
  claim if game.is_won() {
    @best(name) == min(game.harvests.size, old @best(name) else game.harvests.size)
  } else {
    @best(name) == old @best(name)
  }

  // This game's moves are saved, and every other season's moves and result are left alone.
  claim @saved_moves(name) == game.moves()
  claim every other: Text {
    other == name or identical(@entries.get(other), (old @entries).get(other))
  }

  claim every other: Text { other == name or @best(other) == old @best(other) }

  var best = @best(name)
  if game.is_won() { best = min(game.harvests.size, best else game.harvests.size) }
  @entries[name] = Entry { moves: game.moves(), best }
}

// A game that has been saved comes back just as it was. Nothing calls this: it's here to be proved.
pub fn reloads_as_saved(take diary: Diary, name: Str, game: Game) -> ProofOnly<Bool> {
  claim result

  diary.record(name, game)
  loaded = diary.game(name, game.puzzle)
  proof moves_settle_game(loaded, game, game.puzzle, game.moves())
  proof_only(identical(loaded, game))
}

pub table Rosette | title: Str {
  blue            | "Blue rosette"
  gold            | "Gold rosette"
}

pub fn rosette_for(harvests: Size, par: Size) -> Rosette {
  if harvests <= par { :gold } else { :blue }
}

// A win earns gold just when it can't be done in fewer harvests.
pub proof fn gold_is_fewest(season: Season, game: Game) {
  require identical(game.puzzle.value, season.puzzle) and game.is_won()
  claim (rosette_for(game.harvests.size, season.par()) == :gold)
    == not season.puzzle.start().can_win_within(game.harvests.size - 1)
}

pub fn Diary.chapter_rosette(self, index: ChapterIndex) -> Rosette? {
  rosette_for(try @best(Choice.chapter(index).name()), chapters[index].season.par())
}

// The first chapter without a rosette, looking from `from` onward and then from the start.
pub fn Diary.next_chapter(self, from: Size) -> Choice? {
  for step in 0..chapters.size {
    index = (from + step) % chapters.size
    if @chapter_rosette(index) is none { return :chapter(index) }
  }

  none
}
