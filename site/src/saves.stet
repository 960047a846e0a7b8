// Keeps the diary in the browser, and tells the player if any of it can't be read or saved.
import json
import page { StorageArea }
import storage
import widgets/toasts
import ./diary { Diary, Unsaved, is_sound }
import ./game { Game }
import ./play

const diary_key = "a-year-of-honey.diary"
const notice = "Some of your saved play couldn’t be read."

// Only `:unsent` outlasts a browser's crash. Earlier releases saved in `:local`, and that diary
// stands in until the first save here. The slots only read, since one whose save has failed can't
// combine its changes with another tab's.
live earlier = storage.slot(diary_key, Diary(), from_text: Diary.read)
live saved = storage.slot(diary_key, @earlier.value, from_text: Diary.read, area: :unsent)

var unsaved = Unsaved {}
live has_unsaved_play = @unsaved != Unsaved {}
pub live diary = @unsaved.over(@saved.value)

// Saved text that the next save would lose some of.
data Damage { area: StorageArea, text: Text }

// What the top of the page has told the player of.
var damage: List<Damage> = []
live other_tabs = storage.watch(diary_key, on.outside_change: tell_of_damage())

task check_season {
  restart on play.choice

  tell_of_damage()
}

// While the notice of unsaved play is in the way, it's left to the next save that works to tell.
fn tell_of_damage() {
  if not @has_unsaved_play { @damage = find_damage() }
}

fn find_damage() -> List<Damage> {
  // These are the seasons whose moves the next save may replace.
  var seasons = copy @unsaved.games
  seasons[play.choice.name()] = play.season.puzzle

  var found = List<Damage>()
  for area in [StorageArea.unsent, StorageArea.local] {
    text = Storage.get(area, diary_key) else continue
    if is_sound(text, seasons) { break }
    found.push(Damage { area, text })

    // The earlier diary only matters if this is no diary at all.
    if Diary.read(text) is not none { break }
  }

  found
}

// Saves the open season's game.
pub fn record(game: Game) {
  var next = latest_diary()
  name = play.choice.name()
  next.record(name, game)

  // Undo with no harvest to take back leaves nothing unsaved.
  if not save(next) and game != play.game {
    @unsaved.diary = next
    @unsaved.games[name] = play.season.puzzle
  }
}

// Adds one to the open season's count of hints.
pub fn count_hint() {
  var next = latest_diary()
  next.count_hint(play.choice.name(), play.season.puzzle)
  if not save(next) { @unsaved.diary = next }
}

// Takes in any save by another tab that this one didn't hear of.
pub fn catch_up() { @saved.read_again() }

fn latest_diary() -> Diary {
  catch_up()
  @diary
}

// Returns false if the browser refuses it.
fn save(next: Diary) -> Bool {
  found = find_damage()
  for it in found { _ = Storage.set(it.area, "{diary_key}.unread", it.text) }
  if not Storage.set(:unsent, diary_key, json.encode(next)) { return false }
  @unsaved = Unsaved {}
  catch_up()

  // This has mended any damage that the top of the page never told of, as in a frozen tab.
  if not found.all(it => @damage.has(it)) { toasts.show(notice, kind: :warning, duration: 0s) }
  tell_of_damage()
  true
}

pub view Notice() {
  if @has_unsaved_play {
    <p class="notice alert warning" role="alert">"Your play isn’t being saved."</p>
  } else if not @damage.is_empty() {
    <p class="notice alert warning" role="alert">{notice}</p>
  }
}
