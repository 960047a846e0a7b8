// Reads a diary from saved text, salvages what it can of a damaged one, and tells which is which.
part of diary

// Reads saved text, and leaves out each unknown name and each entry that can't be read. It returns
// none if the text isn't a diary at all.
pub fn Diary.read(text: Str) -> Diary? {
  claim if json.try_decode<Diary>(text) is some(whole) and not whole.entries.is_empty() {
    identical(result, some(whole))
  }

  // Text with no object of entries decodes as an empty diary too.
  if json.try_decode<Diary>(text) is some(whole) and not whole.entries.is_empty() { return whole }
  Diary.of(try readable_entries(text))
}

fn readable_entries(text: Str) -> List<(Text, Entry)>? {
  // Without these, one entry with a repeated name or too much nesting would fail the whole text.
  options = json.Options { allow_duplicates: true, keep_deeper_raw: true }
  document = json.parse_with(text, options) catch _ { return none }
  fields = (try document.root().as_object()).list().filter(field => field.name == "entries")
  objects = fields.filter_map(field => field.value.as_object())
  if objects.is_empty() { return none }
  objects.flat_map(members => members.list()).filter_map(member => {
    (Text(member.name), try json.try_decode<Entry>(member.value.json()))
  })
}

// If a season has several entries, it gets the game of the one with the best result, the best star
// and the highest count.
fn Diary.of(entries: [(Text, Entry)]) -> Diary {
  // No entry is lost, no result or star is lost or made worse, and no count is lowered.
  claim every (name, entry) in entries {
    result.entries.has(name)
      and is_as_good(result.best(name), entry.best)
      and is_as_good(result.unaided(name), entry.unaided)
      and result.hints(name) >= (entry.hints else 0)
  }

  // Nothing is made up.
  claim every name, kept in result.entries {
    (any (its, entry) in entries {
      its == name and entry.moves == kept.moves and entry.best == kept.best
    })
      and (any (its, entry) in entries { its == name and entry.unaided == kept.unaided })
      and (any (its, entry) in entries { its == name and entry.hints == kept.hints })
  }

  var diary = Diary()
  for (name, entry) in entries {
    diary.entries[name] = if diary.entries.get(name) is some(kept) {
      kept.merged(entry)
    } else {
      entry
    }
  }

  diary
}

// Whether this text is a sound diary, and the rules allow the moves in these seasons'.
// The other seasons' moves aren't tried, since each wild comb would have to be grown.
pub fn is_all_readable(text: Str, seasons: Map<Text, Puzzle>) -> Bool {
  claim result
    == (sound_diary(text) is some(sound)
      and every name, puzzle in seasons { puzzle.allows(sound.saved_moves(name)) })

  diary = sound_diary(text) else return false
  seasons.all((name, puzzle) => {
    diary.entries.get(name) is not some(entry) or replay(puzzle, entry.moves) is not none
  })
}

// It returns none unless the text has an object of entries, and the page knows all that's in it.
fn sound_diary(text: Str) -> Diary? {
  diary = json.decode_strict<Diary>(text) catch _ { return none }
  if diary.entries.is_empty() and readable_entries(text) is none { return none }
  diary
}
