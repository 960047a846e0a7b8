// What a hint tells the player, a step at a time.
import ./frame { Cell }
import ./game { Game }
import ./honey { Batch }
import ./position { Position, carries_on }
import ./season { Season }
import ./solver
import ./words

// A shortest way to win from here. The next order that it fills is `order`, in `month`.
pub data Way { moves: List<Cell>, order: Batch, month: Size, gold_lost_in: Size? }

pub type Hint = way(Way) | go_back(kept: Size)

pub type Step = first | second | third

pub fn hint_for(season: Season, game: Game) -> Hint {
  require game.puzzle.value == season.puzzle and not game.is_won()
  spec here = game.position()
  claim match result {
    // Its first harvest begins a way to win which is just that long, and no way is shorter.
    :way(way) => here.is_won_by(way.moves)
      and here.allows(way.moves[0])
      and here.after(way.moves[0]).can_win_within(way.moves.size - 1)
      and not here.can_win_within(way.moves.size - 1)
      and fills_next(here, way.moves, way.order, way.month - game.harvests.size)
      and tells_of_gold(game, season.par(), way.gold_lost_in)
    // The game is lost, and it was the harvest after those that are kept that lost it.
    :go_back(kept) => not here.can_win()
      and kept < game.harvests.size
      and game.position_after(kept).can_win()
      and not game.position_after(kept + 1).can_win()
  }

  claim terminates
  claim never panics except ["deep recursion"]

  advice = season.advise(game)
  if advice.kept < game.harvests.size { return :go_back(advice.kept) }
  (order, month) = next_filled(game, advice.moves)
  :way(Way { moves: advice.moves, order, month, gold_lost_in: month_gold_was_lost(season, game) })
}

// Whether the first `idle` of these moves fill no order, and the next fills this one.
spec fn fills_next(here: Position, moves: [Cell], order: Batch, idle: Int) -> Bool {
  0 <= idle < moves.size
    and here.after_all(moves[..idle]) is some(then)
    and then.wanted == here.wanted
    and then.allows(moves[idle])
    and then.yield_at(moves[idle]) == order
    and here.wanted.has(order)
}

// The first order that these moves fill, and its month.
fn next_filled(game: Game, moves: [Cell]) -> (Batch, Size) {
  proved require game.position().is_won_by(moves) and not game.is_won()
  claim fills_next(game.position(), moves, result.0, result.1 - game.harvests.size)

  open = game.open_orders()
  var ahead = copy game
  for at, cell in moves {
    invariant identical(game.position().after_all(moves[..at]), some(ahead.position()))
    invariant ahead.position().wanted == open and ahead.harvests.size == game.harvests.size + at

    proof carries_on(game.position(), moves[..at], moves[at..])
    proof carries_on(game.position(), moves[..at], [cell])
    month = ahead.harvests.size
    _ = ahead.harvest(cell) else panic("a way to win has only moves that are allowed")
    batch = ahead.harvests[month].batch
    if open.has(batch) { return (batch, month) }
  }

  panic("a way to win fills an order")
}

// Whether the game could still be won in `par` harvests in all, after its first `count`.
spec fn had_way_to_gold(game: Game, par: Size, count: Int) -> Bool {
  require 0 <= count <= game.harvests.size

  game.position_after(count).can_win_within(par - count)
}

// Either gold can still be won, or it could until that month's harvest and never since.
spec fn tells_of_gold(game: Game, par: Size, lost_in: Size?) -> Bool {
  if lost_in is some(month) {
    month < game.harvests.size
      and had_way_to_gold(game, par, month)
      and every later in month + 1..game.harvests.size + 1 { not had_way_to_gold(game, par, later) }
  } else {
    game.position().can_win_within(par - game.harvests.size)
  }
}

fn month_gold_was_lost(season: Season, game: Game) -> Size? {
  require game.puzzle.value == season.puzzle
  claim tells_of_gold(game, season.par(), result)

  var kept = game.harvests.size
  while kept > 0 and not solver.can_finish_within(game.rewound(kept), season.par() - kept) {
    kept -= 1
  }

  if kept < game.harvests.size { kept } else { none }
}

// It's none after the last step.
pub table Hint.step_after(self, step: Step) -> Step? {
  :way(_) | :first  => :second
  :way(_) | :second => :third
  _       | _       => none
}

// A cell of the patch that this step points to.
pub fn Hint.cell(self, step: Step) -> Cell? {
  claim (result is not none) == (step == :third and self is :way(_))
  claim if result is some(cell) { self is :way(way) and cell == way.moves[0] }

  if step == :third and self is :way(way) { way.moves[0] } else { none }
}

// What to do, and why.
pub fn Hint.lines(self, step: Step, game: Game) -> (Text, Text) {
  match self {
    :way(way) => (
      way.headline(step, game),
      "From here, the orders take {way.moves.size.with_noun("more harvest", "more harvests")}.",
    )
    :go_back(kept) => (
      "The orders can’t all be filled from here.",
      "There was still a way before the harvest in {words.month_name(game.puzzle, kept)}.",
    )
  }
}

fn Way.headline(self, step: Step, game: Game) -> Text {
  match step {
    :first => if @gold_lost_in is some(month) {
      "Gold was lost by the harvest in {words.month_name(game.puzzle, month)}."
    } else {
      "There’s still a way to gold."
    }
    :second => "Fill {@order.label()} next, in {words.month_name(game.puzzle, @month)}."
    :third =>
      "Try the {game.comb.batch_of(game.comb.patch_at(@moves[0])).label()} with the dashed outline."
  }
}
