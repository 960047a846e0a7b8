// Reads a diary from saved text, salvages what it can of a damaged one, and tells which is which.
part of diary

// Reads saved text, and leaves out each unknown name and each entry that can't be read. It returns
// none if the text isn't a diary at all.
pub fn Diary.read(text: Str) -> Diary? {
  claim if json.try_decode<Diary>(text) is some(whole) and not whole.entries.is_empty() {
    identical(result, some(whole))
  }

  if decode(text, is_strict: false) is some(whole) { return whole }
  Diary.of(try readable_entries(text))
}

// Whether this text has only what the page would write, and the rules allow these seasons' moves.
// Text that can be read may still not be sound, as with `3.0` for 3. The other seasons' moves
// aren't tried, since each wild comb would have to be grown.
pub fn is_sound(text: Str, seasons: Map<Text, Puzzle>) -> Bool {
  claim result
    == (decode(text, is_strict: true) is some(sound)
      and every name, puzzle in seasons { puzzle.allows(sound.saved_moves(name)) })

  diary = decode(text, is_strict: true) else return false
  seasons.all((name, puzzle) => {
    diary.entries.get(name) is not some(entry) or replay(puzzle, entry.moves) is not none
  })
}

// Takes all of the text as a diary, or none of it. If it's strict, it also refuses a name or a form
// of value that the page would never write.
fn decode(text: Str, is_strict: Bool) -> Diary? {
  diary = if is_strict {
    json.decode_strict<Diary>(text) catch _ { return none }
  } else {
    try json.try_decode<Diary>(text)
  }

  // Text with no object of entries decodes as an empty diary too.
  if diary.entries.is_empty() and readable_entries(text) is none { return none }
  diary
}

// It returns none if the text has no object of entries.
fn readable_entries(text: Str) -> List<(Text, Entry)>? {
  // Without these, one entry with a repeated name or too much nesting would fail the whole text.
  options = json.Options { allow_duplicates: true, keep_deeper_raw: true }
  document = json.parse_with(text, options) catch _ { return none }
  fields = (try document.root().as_object()).list().filter(field => field.name == "entries")
  objects = fields.filter_map(field => field.value.as_object())
  if objects.is_empty() { return none }
  objects.flat_map(members => members.list()).filter_map(member => {
    (Text(member.name), try json.try_decode<Entry>(member.value.json()))
  })
}

// If a season has several entries, it gets the game of the one with the best result, the best star
// and the highest count.
fn Diary.of(entries: [(Text, Entry)]) -> Diary {
  // No entry is lost, no result or star is lost or made worse, and no count is lowered.
  claim every (name, entry) in entries {
    result.entries.has(name)
      and is_as_good(result.best(name), entry.best)
      and is_as_good(result.unaided(name), entry.unaided)
      and result.hints(name) >= (entry.hints else 0)
  }

  // Nothing is made up.
  claim every name, kept in result.entries {
    (any (its, entry) in entries {
      its == name and entry.moves == kept.moves and entry.best == kept.best
    })
      and (any (its, entry) in entries { its == name and entry.unaided == kept.unaided })
      and (any (its, entry) in entries { its == name and entry.hints == kept.hints })
  }

  var diary = Diary()
  for (name, entry) in entries {
    diary.entries[name] = if diary.entries.get(name) is some(kept) {
      kept.merged(entry)
    } else {
      entry
    }
  }

  diary
}
