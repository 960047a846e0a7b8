// What the page says about a game.
import ./game { Game, Puzzle }
import ./walkthrough { Turn }

pub const months: List<Text> = [
  "January", "February", "March", "April", "May", "June",
  "July", "August", "September", "October", "November", "December",
]

// Every season is spread around midsummer, so a longer one starts earlier.
pub fn month_name(puzzle: Puzzle, month: Size) -> Str {
  months[(6 - puzzle.calendar.size / 2 + month).floor_mod(12)]
}

// What the latest harvest did.
pub fn news(game: Game) -> Text {
  latest = game.harvests.last() else return opening(game)
  taken = latest.batch.label()
  if game.fills_order(game.harvests.size - 1) { return "{taken} fills an order!" }
  "{taken} fits no open order, so the bees keep it."
}

fn opening(game: Game) -> Text {
  if game.ready_orders().is_empty() { return "Nothing fits yet. Harvest to merge patches." }
  "Harvest a patch that’s exactly the size of an order."
}

// How the orders stand against the calendar.
pub fn outlook(game: Game) -> Text {
  if game.is_won() { return "Every order is filled." }
  orders = game.open_orders().size.with_noun("order", "orders")
  if game.is_over() { return "The season is over, with {orders} unfilled." }
  left = game.months_left().with_noun("month", "months")
  if game.is_short_of_time() {
    return "{left} can’t fill {orders}. Undo a harvest, or start over."
  }

  "{orders} to fill in {left}."
}

// What a harvest would do, given the game that it would leave.
pub fn prospect(after: Game) -> Text {
  if after.is_won() { return "That fills the last order!" }
  effect = if after.fills_order(after.harvests.size - 1) {
    "Fills an order."
  } else {
    "Fills no order."
  }

  if after.is_over() { return "{effect} The season ends." }
  ready = after.ready_orders().map(order => order.label())
  if ready.is_empty() { effect } else { "{effect} Ready next: {ready.join(", ")}." }
}

// What the answer says under that month's comb.
pub fn caption(puzzle: Puzzle, month: Size, turn: Turn) -> Text {
  effect = if turn.fills_order { " fills an order" } else { "" }
  "{month_name(puzzle, month)}: {turn.batch.label()}{effect}"
}
