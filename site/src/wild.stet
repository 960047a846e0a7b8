// Makes up new seasons. The same grade and seed always give the same one, and shared links
// and saved games rely on that. So draw only by `stream`, `below` and `shuffle`, which Stet
// promises to keep from one release to the next. choice.tests pins what comes out.
import random { Rng }
import ./comb { Comb }
import ./game { Puzzle }
import ./honey { Batch, Honey }
import ./season { Season }
import ./shapes { Shape }

// `merges` is how many harvests the best solution spends on moving honey, besides one for each
// order. The calendar is one month longer than that solution.
pub data Recipe { shape: Shape, orders: Size, merges: Size, smallest_order: Size }

pub table Grade | title: Str | orders: Size | merges: Size | smallest_order: Size {
  gentle        | "Gentle"   | 2            | 2            | 5
  tricky        | "Tricky"   | 3            | 2            | 6
  fiendish      | "Fiendish" | 3            | 3            | 8
}

table shapes_for(grade: Grade) -> List<Shape> {
  :gentle   => [:small_star, :small_wheel, :small_snail]
  :tricky   => [:star, :wheel]
  :fiendish => [:star, :wheel, :triskele]
}

pub fn grow(grade: Grade, seed: Int) -> Season {
  var rng = random.stream(seed, Int(grade))
  shapes = shapes_for(grade)
  recipe = Recipe {
    shape: shapes[rng.below(shapes.size)],
    orders: grade.orders,
    merges: grade.merges,
    smallest_order: grade.smallest_order,
  }

  from_recipe(recipe, edit rng)
}

// Drafts puzzles until one has no shortcut.
pub fn from_recipe(recipe: Recipe, edit rng: Rng) -> Season {
  frame = recipe.shape.frame()
  loop {
    cells = List.filled_by(frame.places.size, _ => Honey.all[rng.below(3)])
    comb = Comb.of(copy frame, cells) else panic("there's honey for each cell")
    puzzle = draft(recipe, comb, edit rng) else continue
    season = Season.solved(puzzle) else continue
    if season.par() == recipe.orders + recipe.merges { return season }
  }
}

// Plays a season at random, and writes the orders to suit some of its harvests.
fn draft(recipe: Recipe, start: Comb, edit rng: Rng) -> Puzzle? {
  calendar = draw_calendar(recipe.orders + recipe.merges + 1, edit rng)
  var comb = copy start, orders = List<Batch>()
  for month, is_for_order in draw_plan(recipe, edit rng) {
    var choices = comb.patches()
    if is_for_order {
      choices.retain(patch => suits(comb.batch_of(patch), recipe, orders))
    }

    if choices.is_empty() { return none }
    patch = choices[rng.below(choices.size)]
    if is_for_order { orders.push(comb.batch_of(patch)) }
    comb = comb.repacked(patch, calendar[month])
  }

  // No order is ready at the start, and their sequence gives nothing away.
  if start.patches().any(patch => orders.has(start.batch_of(patch))) { return none }
  orders.sort_by(order => (Int(order.honey), order.measures))
  Puzzle { comb: start, calendar, orders }
}

// Says which of the solution's harvests fill an order. The first never does, and the last always.
fn draw_plan(recipe: Recipe, edit rng: Rng) -> List<Bool> {
  var middle = List.filled(recipe.merges - 1, false) + List.filled(recipe.orders - 1, true)
  rng.shuffle(edit middle)
  [false] + middle + [true]
}

const largest_order = 14

// Every honey gets an order before any gets a second.
fn suits(batch: Batch, recipe: Recipe, orders: [Batch]) -> Bool {
  recipe.smallest_order <= batch.measures <= largest_order
    and not orders.has(batch)
    and orders.count(order => order.honey == batch.honey) <= orders.size / Honey.all.size
}

// No blossom comes two months running.
fn draw_calendar(months: Size, edit rng: Rng) -> List<Honey> {
  var calendar = List<Honey>(), at = rng.below(3)
  for _ in 0..months {
    calendar.push(Honey.all[at])
    at = (at + 1 + rng.below(2)) % 3
  }

  calendar
}
