// Play that the browser has refused to save, and how it's added to what has been saved.
part of diary

// What a tab is left with when a save fails: the diary that it couldn't save, and the seasons in
// which it has harvested or gone back since its last save that worked. Each of those has its
// puzzle, so that the stored moves which its game will replace can be checked for damage.
pub data Unsaved { diary: Diary = Diary(), played: Map<Text, Puzzle> = Map() }

// Adds this play to the stored diary, which other tabs may have saved to meanwhile.
pub fn Unsaved.over(self, stored: Diary) -> Diary {
  // Each season has the better result, the better star and the higher count.
  claim every season: Text {
    is_better_of(result.best(season), @diary.best(season), stored.best(season))
      and is_better_of(result.unaided(season), @diary.unaided(season), stored.unaided(season))
      and result.hints(season) == max(@diary.hints(season), stored.hints(season))
  }

  // It has this tab's game if this tab played one, and otherwise any stored game stands.
  claim every season, ours in @diary.entries {
    if @played.has(season) { result.saved_moves(season) == ours.moves }
  }

  claim every season, theirs in stored.entries {
    if not @played.has(season) { result.saved_moves(season) == theirs.moves }
  }

  var diary = copy stored
  for name, ours in @diary.entries {
    theirs = stored.entries.get(name) else ours
    moves = if @played.has(name) { ours.moves } else { theirs.moves }
    diary.entries[name] = Entry { ..theirs.merged(ours), moves }
  }

  diary
}

spec fn is_better_of(harvests: Size?, one: Size?, other: Size?) -> Bool {
  (harvests == one or harvests == other)
    and is_as_good(harvests, one)
    and is_as_good(harvests, other)
}
