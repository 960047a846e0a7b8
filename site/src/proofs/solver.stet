// Lemmas for solver.stet.
part of solver

// The position that the search goes on to when it tries a patch.
spec fn without(here: Position, patch: [Cell]) -> Position {
  require here.blossoms.size > 0 and patch.size > 0 and patch[0] < here.comb.cells.size

  batch = here.comb.batch_of(patch)
  Position {
    comb: here.comb.repacked(patch, here.blossoms[0]),
    blossoms: here.blossoms[1..],
    wanted: here.wanted.filter(order => order != batch),
  }
}

// No way to win begins with any cell of this patch.
spec fn is_dead_end(here: Position, patch: [Cell]) -> Bool {
  every moves: List<Cell> {
    if moves.size > 0 and patch.has(moves[0]) { not here.is_won_by(moves) }
  }
}

// What trying a patch shows, and why the search may skip one that fills no order.
proof fn first_move(here: Position, patch: [Cell]) {
  require patch.size > 0 and here.comb.is_patch(patch, patch[0])
  require here.wanted.size > 0 and are_distinct(here.wanted)
  claim if here.blossoms.size <= here.wanted.size
      and not here.wanted.has(here.comb.batch_of(patch)) {
    is_dead_end(here, patch)
  }

  claim if here.blossoms.size > 0 { identical(here.after(patch[0]), without(here, patch)) }
  claim if here.blossoms.size > 0 and not without(here, patch).can_win() {
    is_dead_end(here, patch)
  }

  if here.blossoms.size > 0 {
    prove every cell in patch { identical(here.after(cell), without(here, patch)) } by {
      same_harvest(here.comb, patch, cell, here.blossoms[0])
    }

    prove every moves: List<Cell> {
      if moves.size > 0 and patch.has(moves[0]) and here.is_won_by(moves) {
        without(here, patch).is_won_by(moves[1..]) and without(here, patch).can_win()
      }
    }

    batch = here.comb.batch_of(patch)
    stay_distinct(here.wanted, order => order != batch)
    wins_take_time(without(here, patch))
  }
}

proof fn all_dead_ends(here: Position, patches: [List<Cell>]) {
  require here.wanted.size > 0
  require every cell in 0..here.comb.cells.size {
    any patch in patches { patch.has(cell) }
  }

  require every patch in patches { is_dead_end(here, patch) }
  claim not here.can_win()
}

// A harvest fills one order at most, and takes a month.
proof fn wins_take_time(here: Position) {
  require are_distinct(here.wanted)
  claim every moves: List<Cell> {
    if here.is_won_by(moves) { here.wanted.size <= moves.size <= here.blossoms.size }
  } by {
    a_month_for_each_order(here, moves)
  }
}

proof fn a_month_for_each_order(here: Position, moves: [Cell]) {
  require are_distinct(here.wanted)
  decreases moves.size
  claim if here.is_won_by(moves) { here.wanted.size <= moves.size <= here.blossoms.size }

  if moves.size > 0 and here.allows(moves[0]) {
    batch = here.yield_at(moves[0])
    fills_one_at_most(here.wanted, batch)
    a_month_for_each_order(here.after(moves[0]), moves[1..])
  }
}

proof fn stay_distinct(orders: [Batch], keeps: fn(Batch) -> Bool) {
  require are_distinct(orders)
  claim are_distinct(orders.filter(keeps))
}

proof fn fills_one_at_most(orders: [Batch], batch: Batch) {
  require are_distinct(orders)
  claim orders.filter(order => order != batch).size >= orders.size - 1
}

// Searching just the next few months finds just the wins that are that short.
proof fn cut_calendar(here: Position, months: Size) {
  require months <= here.blossoms.size
  claim every moves: List<Cell> {
    Position { ..here, blossoms: here.blossoms[..months] }.is_won_by(moves)
      == (moves.size <= months and here.is_won_by(moves))
  } by {
    cut_for(here, months, moves)
  }
}

proof fn cut_for(here: Position, months: Size, moves: [Cell]) {
  require months <= here.blossoms.size
  decreases moves.size
  claim Position { ..here, blossoms: here.blossoms[..months] }.is_won_by(moves)
    == (moves.size <= months and here.is_won_by(moves))

  if moves.size > 0 and months > 0 and here.allows(moves[0]) {
    cut_for(here.after(moves[0]), months - 1, moves[1..])
  }
}
