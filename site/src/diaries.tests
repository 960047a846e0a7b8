// Builds the text of a diary for a test to start from. A test of the stored form itself, or of
// damage, spells its text out.
import json { Json }

data Fields { moves: List<Int>, best: Int?, unaided: Int?, hints: Int? }
Fields is Json

pub fn entry(
  season: Str,
  moves: [Int] = [],
  best: Int? = none,
  unaided: Int? = none,
  hints: Int? = none,
) -> Text {
  "{json.quote(season)}:{json.encode(Fields { moves, best, unaided, hints })}"
}

// Each of these comes from `entry`, or is spelled out, as in `"2":null`.
pub fn diary_of(entries: [Text]) -> Text { `{"entries":{` + entries.join(",") + `}}` }

expect diary_of([entry("1", moves: [9, 17], hints: 2), entry("gentle-1", best: 4, unaided: 5)])
  == `{"entries":{"1":{"moves":[9,17],"hints":2},"gentle-1":{"moves":[],"best":4,"unaided":5}}}`
