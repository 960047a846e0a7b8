// What's kept between visits: the moves in each season that's been tried, its best results, and how
// many hints it has had.
import json { Json }
import ./frame { Cell }
import ./game { Game, Puzzle, moves_settle_game, replay }
import ./rosette { Rosette, rosette_for }

// These are parts, and not modules, so that the entries can stay private.
part diary/reading, diary/unsaved

// `best` is the fewest harvests in which the player has filled every order, and `unaided` is the
// fewest before any hint. `hints` is none, and so isn't written, until there has been one.
pub data Entry {
  moves: List<Cell> = [],
  best: Size? = none,
  unaided: Size? = none,
  hints: Size? = none,
}

Entry is Json

// It has the game of the one with the better result, the better star and the higher count.
fn Entry.merged(self, other: Entry) -> Entry {
  Entry {
    ..if beats(other.best, @best) { other } else { self },
    unaided: if beats(other.unaided, @unaided) { other.unaided } else { @unaided },
    hints: if (other.hints else 0) > (@hints else 0) { other.hints } else { @hints },
  }
}

// The entries are private, so that other modules change them only through `record` and
// `count_hint`.
pub type Diary { entries: Map<Text, Entry> = Map() }
  // A result that has been earned is never lost or made worse, in any season.
  claim every method {
    every season: Text { is_as_good(@best(season), old @best(season)) }
  }
  // Nor is a star, and no count of hints goes down.
  claim every method {
    every season: Text {
      is_as_good(@unaided(season), old @unaided(season)) and @hints(season) >= old @hints(season)
    }
  }
  // Once a season has had a hint, nothing earns it a star or a better one.
  claim every method {
    every season: Text {
      if old @hints(season) > 0 { @unaided(season) == old @unaided(season) }
    }
  }

spec fn is_as_good(harvests: Size?, other: Size?) -> Bool {
  if other is some(theirs) { harvests is some(ours) and ours <= theirs }
}

pub Diary is Json

pub fn Diary.new() -> Diary { Diary {} }

spec fn Diary.saved_moves(self, name: Str) -> [Cell] {
  if @entries.get(name) is some(entry) { entry.moves } else { [] }
}

// Only moves are saved, and never a comb, so what's loaded has been through the rules. Moves that
// the rules refuse give a fresh game.
pub fn Diary.game(self, name: Str, puzzle: Puzzle) -> Game {
  spec moves = @saved_moves(name)
  claim result.is_played(puzzle, if puzzle.allows(moves) { moves } else { [] })

  entry = @entries.get(name) else return Game(puzzle)
  replay(puzzle, entry.moves) else Game(puzzle)
}

pub fn Diary.best(self, name: Str) -> Size? { @entries.get(name)?.best }
pub fn Diary.unaided(self, name: Str) -> Size? { @entries.get(name)?.unaided }
pub fn Diary.hints(self, name: Str) -> Size { @entries.get(name)?.hints else 0 }

pub fn Diary.record(edit self, name: Str, game: Game) {
  // Only a win sets a result.
  claim if game.is_won() {
    @best(name) == min(game.harvests.size, old @best(name) else game.harvests.size)
  } else {
    @best(name) == old @best(name)
  }

  // Only a win before the season's first hint sets a star, and each such win counts for one.
  claim if game.is_won() and old @hints(name) == 0 {
    @unaided(name) == min(game.harvests.size, old @unaided(name) else game.harvests.size)
  } else {
    @unaided(name) == old @unaided(name)
  }

  claim @hints(name) == old @hints(name)

  // This game's moves are saved, and every other season's moves and result are left alone.
  claim @saved_moves(name) == game.moves()
  claim every other: Text {
    other == name or identical(@entries.get(other), (old @entries).get(other))
  }

  edit entry = @entries.get_or_insert(name, Entry {})
  entry.moves = game.moves()
  if not game.is_won() { return }
  harvests = game.harvests.size
  if beats(harvests, entry.best) { entry.best = harvests }
  if (entry.hints else 0) == 0 and beats(harvests, entry.unaided) { entry.unaided = harvests }
}

// Any win beats none, and one with fewer harvests beats one with more.
fn beats(harvests: Size?, other: Size?) -> Bool {
  harvests is some(ours) and (other is not some(theirs) or ours < theirs)
}

// Like any save, this drops the season's moves if the rules refuse them.
pub fn Diary.count_hint(edit self, name: Str, puzzle: Puzzle) {
  spec moves = old @saved_moves(name)
  claim @hints(name) == old @hints(name) + 1
  claim @best(name) == old @best(name) and @unaided(name) == old @unaided(name)
  claim @saved_moves(name) == if puzzle.allows(moves) { moves } else { [] }
  claim every other: Text {
    other == name or identical(@entries.get(other), (old @entries).get(other))
  }

  game = @game(name, puzzle)
  edit entry = @entries.get_or_insert(name, Entry {})
  entry.moves = game.moves()
  entry.hints = (entry.hints else 0) + 1
}

// A game that has been saved comes back just as it was. Nothing calls this: it's here to be proved.
pub fn reloads_as_saved(take diary: Diary, name: Str, game: Game) -> ProofOnly<Bool> {
  claim result

  diary.record(name, game)
  loaded = diary.game(name, game.puzzle)
  proof moves_settle_game(loaded, game, game.puzzle, game.moves())
  proof_only(identical(loaded, game))
}

pub fn Diary.star(self, name: Str, par: Size) -> Rosette? {
  claim (result is none) == (@unaided(name) is none)
  claim (result == :gold) == (@unaided(name) is some(harvests) and harvests <= par)

  rosette_for(try @unaided(name), par)
}

// Whether a hint now would cost a star that could still be earned.
pub fn Diary.has_star_at_stake(self, name: Str, par: Size) -> Bool {
  @hints(name) == 0 and @star(name, par) != :gold
}
