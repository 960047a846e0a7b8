// The twelve chosen seasons, from the easiest to the hardest.
import ./comb { Comb }
import ./frame { Cell }
import ./game { Puzzle }
import ./honey { Batch, Honey, from_letters }
import ./season { Season }
import ./shapes { Shape }

pub data Chapter { title: Text, note: Text, season: Season }

// A constant is worked out by the build, so a solution that's wrong, or isn't a shortest, stops it.
// Each group of letters in a comb is one path, from its inner end to the rim.
pub const chapters: List<Chapter> = [
  Chapter {
    title: "The Back Garden",
    note: "One patch already fits an order. The other is one cell short, until a blossom fills the right gap.",
    season: written(
      comb_of(:small_star, "cc c hc h cl c lh l lh l hh l"),
      calendar: "lchc",
      orders: [(5, :clover), (4, :lime)],
      solution: [9, 17, 0],
    ),
  },
  Chapter {
    title: "The Allotments",
    note: "Nothing fits yet. Take what’s in the way, and see what slides together.",
    season: written(
      comb_of(:small_star, "lh h cl h hl c lc l lh c hc c"),
      calendar: "chlch",
      orders: [(5, :clover), (4, :lime), (6, :heather)],
      solution: [5, 6, 3, 6],
    ),
  },
  Chapter {
    title: "The Old Mill",
    note: "These paths bend, and honey follows them round the corner.",
    season: written(
      comb_of(:small_wheel, "lcc hhl chl clh lch lch"),
      calendar: "hlhlh",
      orders: [(6, :lime), (7, :heather)],
      solution: [6, 0, 2, 2],
    ),
  },
  Chapter {
    title: "Clover Meadow",
    note: "A bigger comb. One well-chosen harvest can set off all three orders.",
    season: written(
      comb_of(:star, "hhl ll h clc cc l clc lh l hch cc h hlh hl l cch ch l"),
      calendar: "lchch",
      orders: [(8, :clover), (9, :lime), (10, :heather)],
      solution: [18, 6, 2, 0],
    ),
  },
  Chapter {
    title: "Snail Lane",
    note: "There’s only one path, so all the honey behind a harvest moves.",
    season: written(
      comb_of(:small_snail, "lcclhlchhlcclchlhh"),
      calendar: "lhclcl",
      orders: [(5, :clover), (6, :lime), (8, :heather)],
      solution: [3, 1, 1, 0, 1],
    ),
  },
  Chapter {
    title: "The Lime Walk",
    note: "Read the calendar. The honey that you need may still be in bud.",
    season: written(
      comb_of(:star, "hcc lh h hcc hh c lll cl l chh ll l ccl hl c hch lh c"),
      calendar: "lhlhlc",
      orders: [(10, :clover), (9, :lime), (7, :heather)],
      solution: [33, 0, 31, 0, 21],
    ),
  },
  Chapter {
    title: "Windmill Hill",
    note: "Six long sails. A small harvest near the queen turns a whole one.",
    season: written(
      comb_of(:wheel, "llcllh chlhch llhlhc clclcl hchhhc chclhc"),
      calendar: "lchlcl",
      orders: [(7, :clover), (11, :lime), (10, :heather)],
      solution: [26, 17, 0, 8, 3],
    ),
  },
  Chapter {
    title: "Three Hares Farm",
    note: "Three paths chase each other round the comb.",
    season: written(
      comb_of(:triskele, "hhccclhhccll hlllhlcchchc lchlhclcllhh"),
      calendar: "chchlh",
      orders: [(8, :clover), (12, :lime), (10, :heather)],
      solution: [2, 0, 22, 1, 0],
    ),
  },
  Chapter {
    title: "The Village Fair",
    note: "Big jars. A large harvest lets in a large refill, so let each order feed the next.",
    season: written(
      comb_of(:star, "chh lh h clc hh h lhl cl c lhl hh c ccl cl c lll cc h"),
      calendar: "clhlhch",
      orders: [(12, :clover), (16, :lime), (14, :heather)],
      solution: [30, 0, 2, 3, 6, 0],
    ),
  },
  Chapter {
    title: "Heather Moor",
    note: "Two orders for heather, only one measure apart.",
    season: written(
      comb_of(:wheel, "hlclcc cclhlc hhclll hhlhcl cchlhh lhchlc"),
      calendar: "lchlchcl",
      orders: [(13, :clover), (9, :lime), (10, :heather), (11, :heather)],
      solution: [2, 1, 30, 0, 0, 1, 1],
    ),
  },
  Chapter {
    title: "The Abbey Maze",
    note: "The monks are patient. It may take two harvests before anything fits.",
    season: written(
      comb_of(:triskele, "hcllhllhhllc lclccchchhll hchclhhccchl"),
      calendar: "hlchclc",
      orders: [(12, :clover), (14, :lime), (13, :heather)],
      solution: [2, 9, 0, 6, 0, 0],
    ),
  },
  Chapter {
    title: "The Queen’s Table",
    note: "Sixty cells and four great jars, to finish the year.",
    season: written(
      comb_of(
        :great_star,
        "hlch llc cl h clcc cll lh c lccc llh hc c hlch hlh hl l chch hhh lh c lllc hch cl h",
      ),
      calendar: "clchlchc",
      orders: [(16, :clover), (20, :clover), (15, :lime), (13, :heather)],
      solution: [20, 24, 26, 10, 3, 30, 2],
    ),
  },
]

pub fn comb_of(shape: Shape, letters: Str) -> Comb {
  Comb.of(shape.frame(), honeys(letters)) else panic("the letters don't fill the shape")
}

fn honeys(letters: Str) -> List<Honey> { from_letters(letters) else panic("that isn't a honey") }

fn written(comb: Comb, calendar: Str, orders: [(Size, Honey)], solution: [Cell]) -> Season {
  batches = orders.map(((measures, honey)) => Batch { honey, measures })
  puzzle = Puzzle { comb, calendar: honeys(calendar), orders: batches }
  Season.checked(puzzle, solution) else panic("that isn't a shortest solution")
}
