import ./almanac { chapters }
import ./game { replay, snail_puzzle }

fn hint_after(moves: [Cell]) -> Hint {
  season = Season.solved(snail_puzzle()) else panic("it has a solution")
  hint_for(season, replay(season.puzzle, moves) else panic("a move was refused"))
}

const two_clover = Batch { honey: :clover, measures: 2 }
const three_heather = Batch { honey: :heather, measures: 3 }

test hint_after {
  []         => :way(Way { moves: [1, 0], order: three_heather, month: 0, gold_lost_in: none })
  [3, 17]    => :way(Way { moves: [0], order: two_clover, month: 2, gold_lost_in: 1 })
  [5]        => :go_back(0)
  [3, 2]     => :go_back(1)
  [3, 17, 2] => :go_back(2)
}

// The game after each harvest that can be made.
fn next_games(game: Game) -> List<Game> {
  game.comb.patches().filter_map(patch => game.after(patch[0]))
}

// The fewest harvests, counting those already made, in which this game can be won.
fn best_by_trying_all(game: Game) -> Size? {
  if game.is_won() { return game.harvests.size }
  next_games(game).filter_map(best_by_trying_all).min()
}

// Checks the hint for this game, and for each that can follow it. Returns their first steps.
fn expect_true_from(season: Season, game: Game, gold_lost_in: Text?) -> List<Text> {
  if game.is_won() { return [] }
  hint = hint_for(season, game)
  var said: List<Text> = [hint.lines(:first, game).0]
  best = best_by_trying_all(game)
  if best is none {
    expect hint is :go_back(_)
    return said
  }

  :way(way) = hint else panic("there's a way")
  end = replay(season.puzzle, game.moves() + way.moves) else panic("a move was refused")
  expect end.is_won() and end.harvests.size == best
  expect said[0]
    == if gold_lost_in is some(month) {
      "Gold was lost by the harvest in {month}."
    } else {
      "There’s still a way to gold."
    }

  var month = game.harvests.size
  while not end.fills_order(month) { month += 1 }
  expect hint.lines(:second, game).0
    == "Fill {end.harvests[month].batch.label()} next, in {words.month_name(end.puzzle, month)}."
  first = end.harvests[game.harvests.size]
  expect hint.lines(:third, game).0 == "Try the {first.batch.label()} with the dashed outline."
  expect Step.all.map(step => hint.cell(step)) == [none, none, some(first.cell)]

  now = Text(words.month_name(game.puzzle, game.harvests.size))
  for next in next_games(game) {
    keeps_gold = best_by_trying_all(next) == season.par()
    said += expect_true_from(season, next, if keeps_gold { none } else { gold_lost_in else now })
  }

  said
}

test "wherever a game can get to with a way left, each step agrees with trying every move" {
  set_time_limit(3m)
  season = chapters[each(0, 1, 2)].season
  said = expect_true_from(season, Game(season.puzzle), none)
  expect Set.of(said.filter(line => line.starts_with("Gold was lost"))).size >= 2
}
