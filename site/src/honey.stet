// The three kinds of honey, and amounts of them.

pub table Honey | title: Str | letter: Char {
  clover        | "Clover"   | 'c'
  lime          | "Lime"     | 'l'
  heather       | "Heather"  | 'h'
}

// An amount of one pure honey. It's what a harvest yields, and what an order asks for.
pub data Batch { honey: Honey, measures: Size }

pub fn Batch.label(self) -> Text { "{@measures} {@honey.name}" }

// Reads honeys that are written as letters, such as "cch lh". Spaces are only there for the eye.
pub fn from_letters(letters: Str) -> List<Honey>? {
  var honeys = List<Honey>()
  for letter in letters.chars {
    if letter != ' ' {
      honeys.push(try Honey.all.first_where(honey => honey.letter == letter))
    }
  }

  honeys
}
