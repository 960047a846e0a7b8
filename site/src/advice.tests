import ./game { replay, snail_puzzle }

fn hint_after(moves: [Cell]) -> Hint {
  season = Season.solved(snail_puzzle()) else panic("it has a solution")
  hint_for(season, replay(season.puzzle, moves) else panic("a move was refused"))
}

test hint_after {
  []         => :harvest(1, 2)
  [3, 17]    => :harvest(0, 1)
  [5]        => :go_back(0)
  [3, 2]     => :go_back(1)
  [3, 17, 2] => :go_back(2)
}
