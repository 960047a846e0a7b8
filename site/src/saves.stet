// Keeps the diary in the browser, and tells the player if any of it can't be read or saved. Where a
// function takes a `name` and a `puzzle`, they're those of the season that's open.
import json
import page { StorageArea }
import storage
import widgets/toasts
import ./diary { Diary, Unsaved, is_sound }
import ./game { Game, Puzzle }

const diary_key = "a-year-of-honey.diary"
const unsaved_notice = "Your play isn’t being saved."
const damage_notice = "Some of your saved play couldn’t be read."

// Only `:unsent` outlasts a browser's crash. Earlier releases saved in `:local`, and that diary
// stands in until the first save here. The slots only read, since one whose save has failed can't
// combine its changes with another tab's.
live earlier = storage.slot(diary_key, Diary(), from_text: Diary.read)
live saved = storage.slot(diary_key, @earlier.value, from_text: Diary.read, area: :unsent)

var unsaved = Unsaved {}
live has_unsaved_play = @unsaved != Unsaved {}
pub live diary = @unsaved.over(@saved.value)

// Saved text that the next save would lose some of.
data Damage { area: StorageArea, text: Text }

// What the top of the page has told the player of.
var known_damage: List<Damage> = []

// Saves this as the season's game.
pub fn record(name: Str, game: Game) {
  puzzle = game.puzzle.value
  var next = latest_diary()

  // Undo with no harvest to take back leaves nothing unsaved.
  is_change = game != next.game(name, puzzle)
  next.record(name, game)
  if not save(next, name, puzzle) and is_change {
    @unsaved.diary = next
    @unsaved.played[name] = puzzle
  }
}

// Adds one to the season's count of hints.
pub fn count_hint(name: Str, puzzle: Puzzle) {
  var next = latest_diary()
  next.count_hint(name, puzzle)
  if not save(next, name, puzzle) { @unsaved.diary = next }
}

// Takes in any save by another tab that this one didn't hear of.
pub fn catch_up() { @saved.read_again() }

fn latest_diary() -> Diary {
  catch_up()
  @diary
}

// Replaces the stored diary, and so mends any damage. It returns false if the browser refuses.
fn save(next: Diary, name: Str, puzzle: Puzzle) -> Bool {
  damage = find_damage(name, puzzle)
  keep_copies(damage)
  if not write(next) { return false }
  tell_of_mended(damage)
  look_for_damage(name, puzzle)
  true
}

// The diary has all of this tab's play, so none is left unsaved if this works.
fn write(next: Diary) -> Bool {
  if not Storage.set(:unsent, diary_key, json.encode(next)) { return false }
  @unsaved = Unsaved {}
  catch_up()
  true
}

fn find_damage(name: Str, puzzle: Puzzle) -> List<Damage> {
  // These are the seasons whose moves the next save may replace.
  var seasons = copy @unsaved.played
  seasons[name] = puzzle

  var found = List<Damage>()
  for area in [StorageArea.unsent, StorageArea.local] {
    text = Storage.get(area, diary_key) else continue
    if is_sound(text, seasons) { break }
    found.push(Damage { area, text })

    // The earlier diary only matters if this is no diary at all.
    if Diary.read(text) is not none { break }
  }

  found
}

// If there's no room for a copy, the save goes ahead without it.
fn keep_copies(damage: [Damage]) {
  for it in damage { _ = Storage.set(it.area, "{diary_key}.unread", it.text) }
}

// A save may mend damage that the top of the page never told of, as in a frozen tab.
fn tell_of_mended(damage: [Damage]) {
  if damage.all(it => @known_damage.has(it)) { return }
  toasts.show(damage_notice, kind: :warning, duration: 0s)
}

// While the notice of unsaved play is in the way, it's left to the next save that works to tell.
fn look_for_damage(name: Str, puzzle: Puzzle) {
  if not @has_unsaved_play { @known_damage = find_damage(name, puzzle) }
}

// Shows whichever notice is due. It looks for damage when a season opens or another tab saves.
pub view Notice(name: Str, puzzle: Puzzle) {
  live other_tabs = storage.watch(diary_key, on.outside_change: look_for_damage(name, puzzle))

  task check_season {
    restart on name

    look_for_damage(name, puzzle)
  }

  if @has_unsaved_play {
    <p class="notice alert warning" role="alert">{unsaved_notice}</p>
  } else if not @known_damage.is_empty() {
    <p class="notice alert warning" role="alert">{damage_notice}</p>
  }
}
