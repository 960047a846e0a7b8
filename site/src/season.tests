import ./game { Game, replay, snail_puzzle }

fn advice_after(moves: [Cell]) -> Advice {
  season = Season.solved(snail_puzzle()) else panic("it has a solution")
  season.advise(replay(season.puzzle, moves) else panic("a move was refused"))
}

// In the last case, taking the lime lets in so much clover that it swallows the pair.
test advice_after {
  []         => Advice { kept: 0, moves: [1, 0] }
  [3]        => Advice { kept: 1, moves: [0] }
  [5]        => Advice { kept: 0, moves: [1, 0] }
  [3, 17]    => Advice { kept: 2, moves: [0] }
  [3, 17, 2] => Advice { kept: 2, moves: [0] }
  [3, 2]     => Advice { kept: 1, moves: [0] }
}

test "a season needs moves that fill all of its orders" {
  expect Season.checked(snail_puzzle(), [1, 0]) is some(season) and season.par() == 2
  expect Season.checked(snail_puzzle(), [1]) is none
  expect Season.checked(snail_puzzle(), [1, 0, 0]) is none
  expect Season.solved(Puzzle { ..snail_puzzle(), calendar: [:lime] }) is none
}

test "a season's solution has to be a shortest one, since its length earns gold" {
  expect is_solution(snail_puzzle(), [3, 17, 0])
  expect Season.checked(snail_puzzle(), [3, 17, 0]) is none
}
