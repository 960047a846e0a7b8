import codec
import sha256
import ./honey { Honey }

test Choice.named {
  "1"                    => :chapter(0)
  "12"                   => :chapter(11)
  "tricky-4711"          => :wild(:tricky, 4711)
  "0"                    => none
  "13"                   => none
  ""                     => none
  "sticky-1"             => none
  "tricky--1"            => none
  "2027-02-30"           => none
  "-9223372036854775808" => none
}

test "a choice's name leads back to it" (choice: Choice) {
  expect Choice.named(choice.name()) == choice
}

// The tests below pin what each address gives. People have sent these links to friends, and their
// diaries hold moves and results under these names. So if one fails, don't copy in the new answer.
// Undo the change, or give the new combs addresses of a new kind.

fn season_at(address: Str) -> Season {
  (Choice.named(address) else panic("that isn't an address")).season()
}

fn letters(honeys: [Honey]) -> Text { honeys.map(honey => "{honey.letter}").join("") }

// The honey on each path from its inner end, then the calendar, the orders and the par.
fn puzzle_at(address: Str) -> Text {
  season = season_at(address)
  comb = season.puzzle.comb
  paths = comb.frame.paths.map(path => letters(comb.cells[path.from..path.to])).join(" ")
  orders = season.puzzle.orders.map(order => "{order.measures}{order.honey.letter}").join(" ")
  "{paths} | {letters(season.puzzle.calendar)} | {orders} | {season.par()}"
}

// A saved move is a cell's number, so it matters where each numbered cell is, too.
fn fingerprint(addresses: [Text]) -> Text {
  var hash = sha256.Sha256()
  for address in addresses {
    places = season_at(address).puzzle.comb.frame.places.map(place => "{place.q},{place.r}")
    hash.add("{puzzle_at(address)} | {places.join(" ")}\n")
  }

  codec.hex(hash.digest()[..8])
}

// These have each shape that each grade can have.
test puzzle_at {
  "gentle-0"          => "hhh cch chh hcc lhh cch | hchlc | 5c 7h | 4"
  "gentle-1"          => "hchhllhhclhchlhcch | chlhl | 13l 11h | 4"
  "gentle-2"          => "lc h hl h hh c ch h ch h lc h | hlclh | 8c 7h | 4"
  "gentle-4294967295" => "llh cch hcl hlc hhl lhc | lclhl | 11l 6h | 4"
  "tricky-2"          => "clllcc hcchhl lhchhl hlhhcc cllhll hhcclc | chlhch | 13c 9l 10h | 5"
  "tricky-4711"       => "lcl hl h hll ll h lhl lh l hhh lc h llh ch l lhc hc l | hchclc | 9c 8l 6h | 5"
  "fiendish-1"        => "cchlcl llhhlc hcllcc clchll lhhhhc llhhhl | lhchclh | 13c 11l 12h | 6"
  "fiendish-2"        => "hll lh l lcc lc h llc hc c hhc ll h ccc hl l clh hc h | clchclh | 11c 9l 8h | 6"
  "fiendish-99999"    => "llhhchclllcc lccllchcclcc chchchlchclh | clchchl | 8c 13l 10h | 6"
  "2027-01-08"        => "hlh lh l lch ll c hlh cl l hcl hl c lcc hl h hlc cl h | chlchc | 14c 7l 10h | 5"
  "2028-02-29"        => "lcc lh l llh hc l lch cl c llc ch h lch ll l hch cl h | lhlhlc | 6c 13l 14h | 5"
  "1969-07-20"        => "chh cl c chl hh l cch ch l hcl lc c lcc lc h ccc hl l | chclcl | 11c 14l 8h | 5"
  "9999-12-31"        => "llc lc h hhh ll h llc ch c hll hc c hcl ch l hch lh h | lhlchl | 11c 6l 6h | 5"
}

fn numbered(prefix: Str, count: Size) -> List<Text> {
  List.filled_by(count, at => "{prefix}{at + 1}")
}

test "each chapter keeps its puzzle" { expect fingerprint(numbered("", 12)) == "2f16dbaba02bc16d" }

// A small change to a recipe may alter only one comb in many.
test "the first wild combs of each grade keep their puzzles" {
  set_time_limit(2m)
  expect fingerprint(numbered("gentle-", 100)) == "272d29e51e1aeb30"
  expect fingerprint(numbered("tricky-", 50)) == "cdeca6e2097ae0ae"
  expect fingerprint(numbered("fiendish-", 25)) == "e5020e0ab7596282"
}

test "the daily combs of January 2027 keep their puzzles" {
  set_time_limit(2m)
  expect fingerprint(List.filled_by(31, day => "2027-01-{(day + 1).zero_pad(2)}"))
    == "48ead973c5397460"
}
