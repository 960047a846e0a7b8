import ./almanac { chapters }
import ./wild { Grade }
import ./words

fn captions(season: Season) -> List<Text> {
  turns = turns_of(season)
  List.filled_by(turns.size, month => words.caption(season.puzzle, month, turns[month]))
}

test "season 1's answer takes a single lime between its two orders" {
  season = chapters[0].season
  expect captions(season)
    == ["May: 4 lime fills an order", "June: 1 lime", "July: 5 clover fills an order"]
  expect turns_of(season).map(turn => turn.patch.sorted())
    == [[9, 11, 12, 14], [17], [0, 1, 2, 4, 17]]
}

test "in chosen and wild seasons, taking each patch gives the next comb, and then gold" {
  set_time_limit(2m)
  var seasons = chapters.map(chapter => chapter.season)
  for grade in Grade.all {
    for seed in 0..5 { seasons.push(wild.grow(grade, seed)) }
  }

  for season in seasons {
    var game = Game(season.puzzle)
    for month, turn in turns_of(season) {
      expect game.comb == turn.comb
      taken = game.harvest(turn.patch[turn.patch.size - 1]) else panic("a move was refused")
      expect taken.sorted() == turn.patch.sorted() and game.harvests[month].batch == turn.batch
      expect game.fills_order(month) == turn.fills_order
    }

    expect game.is_won() and rosette_for(game.harvests.size, season.par()) == :gold
  }
}
