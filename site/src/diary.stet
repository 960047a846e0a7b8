// What's kept between visits: the moves in each season that's been tried, its best results, and how
// many hints it has had.
import json { Json }
import ./frame { Cell }
import ./game { Game, Puzzle, moves_settle_game, replay }
import ./rosette { Rosette, rosette_for }

// `best` is the fewest harvests in which the player has filled every order, and `unaided` is the
// fewest before any hint. `hints` is none, and so isn't written, until there has been one.
pub data Entry {
  moves: List<Cell> = [],
  best: Size? = none,
  unaided: Size? = none,
  hints: Size? = none,
}

Entry is Json

// The entries are private, so that other modules change them only through `record` and
// `count_hint`.
pub type Diary { entries: Map<Text, Entry> = Map() }
  // A result that has been earned is never lost or made worse, in any season.
  claim every method {
    every season: Text {
      if old @best(season) is some(was) { @best(season) is some(now) and now <= was }
    }
  }
  // Nor is a star, and no count of hints goes down.
  claim every method {
    every season: Text {
      is_as_good(@unaided(season), old @unaided(season)) and @hints(season) >= old @hints(season)
    }
  }
  // Once a season has had a hint, nothing earns it a star or a better one.
  claim every method {
    every season: Text {
      if old @hints(season) > 0 { @unaided(season) == old @unaided(season) }
    }
  }

spec fn is_as_good(harvests: Size?, other: Size?) -> Bool {
  if other is some(theirs) { harvests is some(ours) and ours <= theirs }
}

pub Diary is Json

pub fn Diary.new() -> Diary { Diary {} }

// Reads saved text, and leaves out each unknown name and each entry that can't be read. It returns
// none if the text isn't a diary at all.
pub fn Diary.read(text: Str) -> Diary? {
  claim if json.try_decode<Diary>(text) is some(whole) and not whole.entries.is_empty() {
    identical(result, some(whole))
  }

  // Text with no object of entries decodes as an empty diary too.
  if json.try_decode<Diary>(text) is some(whole) and not whole.entries.is_empty() { return whole }
  Diary.of(try readable_entries(text))
}

fn readable_entries(text: Str) -> List<(Text, Entry)>? {
  // Without these, one entry with a repeated name or too much nesting would fail the whole text.
  options = json.Options { allow_duplicates: true, keep_deeper_raw: true }
  document = json.parse_with(text, options) catch _ { return none }
  fields = (try document.root().as_object()).list().filter(field => field.name == "entries")
  objects = fields.filter_map(field => field.value.as_object())
  if objects.is_empty() { return none }
  objects.flat_map(members => members.list()).filter_map(member => {
    (Text(member.name), try json.try_decode<Entry>(member.value.json()))
  })
}

// If a season has several entries, it gets the game of the one with the best result, the best star
// and the highest count.
fn Diary.of(entries: [(Text, Entry)]) -> Diary {
  // No entry is lost, no result or star is lost or made worse, and no count is lowered.
  claim every (name, entry) in entries {
    result.entries.has(name)
      and is_as_good(result.best(name), entry.best)
      and is_as_good(result.unaided(name), entry.unaided)
      and result.hints(name) >= (entry.hints else 0)
  }

  // Nothing is made up.
  claim every name, kept in result.entries {
    (any (its, entry) in entries {
      its == name and entry.moves == kept.moves and entry.best == kept.best
    })
      and (any (its, entry) in entries { its == name and entry.unaided == kept.unaided })
      and (any (its, entry) in entries { its == name and entry.hints == kept.hints })
  }

  var diary = Diary()
  for (name, entry) in entries {
    diary.entries[name] = if diary.entries.get(name) is some(kept) {
      kept.merged(entry)
    } else {
      entry
    }
  }

  diary
}

fn Entry.merged(self, other: Entry) -> Entry {
  Entry {
    ..if beats(other.best, @best) { other } else { self },
    unaided: if beats(other.unaided, @unaided) { other.unaided } else { @unaided },
    hints: if (other.hints else 0) > (@hints else 0) { other.hints } else { @hints },
  }
}

// Any win beats none, and one with fewer harvests beats one with more.
fn beats(harvests: Size?, other: Size?) -> Bool {
  harvests is some(ours) and (other is not some(theirs) or ours < theirs)
}

// What a tab is left with when a save fails: the diary that it couldn't save, and the seasons in
// which it has harvested or gone back since its last save that worked.
pub data Unsaved { diary: Diary = Diary(), games: Map<Text, Puzzle> = Map() }

// Adds this play to the stored diary, which other tabs may have saved to meanwhile.
pub fn Unsaved.over(self, stored: Diary) -> Diary {
  // Each season has the better result, the better star and the higher count.
  claim every season: Text {
    is_better_of(result.best(season), @diary.best(season), stored.best(season))
      and is_better_of(result.unaided(season), @diary.unaided(season), stored.unaided(season))
      and result.hints(season) == max(@diary.hints(season), stored.hints(season))
  }

  // It has this tab's game if this tab played one, and otherwise any stored game stands.
  claim every season, ours in @diary.entries {
    if @games.has(season) { result.saved_moves(season) == ours.moves }
  }

  claim every season, theirs in stored.entries {
    if not @games.has(season) { result.saved_moves(season) == theirs.moves }
  }

  var diary = copy stored
  for name, ours in @diary.entries {
    theirs = stored.entries.get(name) else ours
    moves = if @games.has(name) { ours.moves } else { theirs.moves }
    diary.entries[name] = Entry { ..theirs.merged(ours), moves }
  }

  diary
}

spec fn is_better_of(harvests: Size?, one: Size?, other: Size?) -> Bool {
  (harvests == one or harvests == other)
    and is_as_good(harvests, one)
    and is_as_good(harvests, other)
}

// Whether this text is a sound diary, and the rules allow the moves in these seasons'.
// The other seasons' moves aren't tried, since each wild comb would have to be grown.
pub fn is_all_readable(text: Str, seasons: Map<Text, Puzzle>) -> Bool {
  claim result
    == (sound_diary(text) is some(sound)
      and every name, puzzle in seasons { puzzle.allows(sound.saved_moves(name)) })

  diary = sound_diary(text) else return false
  seasons.all((name, puzzle) => {
    diary.entries.get(name) is not some(entry) or replay(puzzle, entry.moves) is not none
  })
}

// It returns none unless the text has an object of entries, and the page knows all that's in it.
fn sound_diary(text: Str) -> Diary? {
  diary = json.decode_strict<Diary>(text) catch _ { return none }
  if diary.entries.is_empty() and readable_entries(text) is none { return none }
  diary
}

spec fn Diary.saved_moves(self, name: Str) -> [Cell] {
  if @entries.get(name) is some(entry) { entry.moves } else { [] }
}

// Only moves are saved, and never a comb, so what's loaded has been through the rules. Moves that
// the rules refuse give a fresh game.
pub fn Diary.game(self, name: Str, puzzle: Puzzle) -> Game {
  spec moves = @saved_moves(name)
  claim result.is_played(puzzle, if puzzle.allows(moves) { moves } else { [] })

  entry = @entries.get(name) else return Game(puzzle)
  replay(puzzle, entry.moves) else Game(puzzle)
}

pub fn Diary.best(self, name: Str) -> Size? { @entries.get(name)?.best }
pub fn Diary.unaided(self, name: Str) -> Size? { @entries.get(name)?.unaided }
pub fn Diary.hints(self, name: Str) -> Size { @entries.get(name)?.hints else 0 }

pub fn Diary.record(edit self, name: Str, game: Game) {
  // Only a win sets a result.
  claim if game.is_won() {
    @best(name) == min(game.harvests.size, old @best(name) else game.harvests.size)
  } else {
    @best(name) == old @best(name)
  }

  // Only a win before the season's first hint sets a star, and each such win counts for one.
  claim if game.is_won() and old @hints(name) == 0 {
    @unaided(name) == min(game.harvests.size, old @unaided(name) else game.harvests.size)
  } else {
    @unaided(name) == old @unaided(name)
  }

  claim @hints(name) == old @hints(name)

  // This game's moves are saved, and every other season's moves and result are left alone.
  claim @saved_moves(name) == game.moves()
  claim every other: Text {
    other == name or identical(@entries.get(other), (old @entries).get(other))
  }

  claim every other: Text { other == name or @best(other) == old @best(other) }

  edit entry = @entries.get_or_insert(name, Entry {})
  entry.moves = game.moves()
  if not game.is_won() { return }
  harvests = game.harvests.size
  if beats(harvests, entry.best) { entry.best = harvests }
  if (entry.hints else 0) == 0 and beats(harvests, entry.unaided) { entry.unaided = harvests }
}

// Like any save, this drops the season's moves if the rules refuse them.
pub fn Diary.count_hint(edit self, name: Str, puzzle: Puzzle) {
  spec moves = old @saved_moves(name)
  claim @hints(name) == old @hints(name) + 1
  claim @best(name) == old @best(name) and @unaided(name) == old @unaided(name)
  claim @saved_moves(name) == if puzzle.allows(moves) { moves } else { [] }
  claim every other: Text {
    other == name or identical(@entries.get(other), (old @entries).get(other))
  }

  game = @game(name, puzzle)
  edit entry = @entries.get_or_insert(name, Entry {})
  entry.moves = game.moves()
  entry.hints = (entry.hints else 0) + 1
}

// A game that has been saved comes back just as it was. Nothing calls this: it's here to be proved.
pub fn reloads_as_saved(take diary: Diary, name: Str, game: Game) -> ProofOnly<Bool> {
  claim result

  diary.record(name, game)
  loaded = diary.game(name, game.puzzle)
  proof moves_settle_game(loaded, game, game.puzzle, game.moves())
  proof_only(identical(loaded, game))
}

pub fn Diary.star(self, name: Str, par: Size) -> Rosette? {
  claim (result is none) == (@unaided(name) is none)
  claim (result == :gold) == (@unaided(name) is some(harvests) and harvests <= par)

  rosette_for(try @unaided(name), par)
}

// Whether a hint now would cost a star that could still be earned.
pub fn Diary.has_star_at_stake(self, name: Str, par: Size) -> Bool {
  @hints(name) == 0 and @star(name, par) != :gold
}
