// Lemmas for walkthrough.stet.
part of walkthrough

// Month by month, any cell of a patch leaves the position that its first cell does.
proof fn any_pick_will_do(
  start: Position,
  turns: [Turn],
  moves: [Cell],
  picks: [Cell],
  count: Size,
) {
  require count <= turns.size and moves.size == turns.size and picks.size == turns.size
  require every month, turn in turns {
    turn.comes_after(start, moves[..month])
      and turn.patch[0] == moves[month]
      and turn.patch.has(picks[month])
  }

  decreases count
  claim every month in 0..count + 1 {
    identical(start.after_all(picks[..month]), start.after_all(moves[..month]))
  }

  if count > 0 {
    last = count - 1
    any_pick_will_do(start, turns, moves, picks, last)
    one_pick_will_do(start, turns[last], moves[..last], picks[..last], picks[last])
  }
}

proof fn one_pick_will_do(start: Position, turn: Turn, moves: [Cell], picks: [Cell], pick: Cell) {
  require turn.comes_after(start, moves) and turn.patch.has(pick)
  require identical(start.after_all(picks), start.after_all(moves))
  claim identical(start.after_all(picks + [pick]), start.after_all(moves + [turn.patch[0]]))

  if start.after_all(moves) is some(here) {
    same_harvest(here.comb, turn.patch, pick, here.blossoms[0])
    same_harvest(here.comb, turn.patch, turn.patch[0], here.blossoms[0])
  }

  carries_on(start, picks, [pick])
  carries_on(start, moves, [turn.patch[0]])
}
