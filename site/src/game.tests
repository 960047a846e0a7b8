import ./almanac { comb_of }
import ./honey { Batch }

// Along the snail's one path, the two clover cells are kept apart by three of heather.
pub fn snail_puzzle() -> Puzzle {
  Puzzle {
    comb: comb_of(:small_snail, "chhhcl llllllllllll"),
    calendar: [:heather, :clover, :lime],
    orders: [Batch { honey: :clover, measures: 2 }, Batch { honey: :heather, measures: 3 }],
  }
}

fn played(moves: [Cell]) -> Game {
  replay(snail_puzzle(), moves) else panic("a move was refused")
}

test "taking what's between two patches merges them, and each refill follows the calendar" {
  expect played([2]).comb == comb_of(:small_snail, "ccllll lllllllllhhh")
  expect played([2, 0]).comb == comb_of(:small_snail, "llllll lllllllhhhcc")
  expect played([2, 0]).is_won() and played([2, 0]).months_left() == 1
}

test "too little, too much or the wrong honey fills no order" {
  expect played([0]).open_orders().size == 2
  expect played([5]).open_orders().size == 2
  expect played([2]).open_orders() == [Batch { honey: :clover, measures: 2 }]
}

test "a second harvest like the first doesn't fill another order" {
  game = played([2, 17])
  expect game.harvests.map(harvest => harvest.batch.label()) == ["3 heather", "3 heather"]
  expect game.fills_order(0) and not game.fills_order(1) and not game.is_won()
}

test "nothing is harvested after a win, after the last month or outside the comb" {
  expect replay(snail_puzzle(), [2, 0, 0]) is none
  expect played([5, 5, 5]).is_over() and replay(snail_puzzle(), [5, 5, 5, 5]) is none
  expect replay(snail_puzzle(), [18]) is none
}

test "going back gives the game as it was, even from a win" {
  expect played([2, 0]).rewound(1) == played([2])
  expect played([2, 0]).rewound(0) == Game(snail_puzzle())
}
