// Keeps the diary in the browser, and tells the player if any of it can't be read.
import page { StorageArea }
import storage
import widgets/toasts
import ./diary { Diary, is_all_readable }
import ./game { Game }
import ./play

const diary_key = "a-year-of-honey.diary"
const notice = "Some of your saved play couldn’t be read."

// Only `:unsent` outlasts a browser's crash. Earlier releases saved in `:local`, and that diary
// stands in until the first save here.
live earlier = storage.slot(diary_key, Diary(), from_text: Diary.read)
live saved = storage.slot(diary_key, @earlier.value, from_text: Diary.read, area: :unsent)
pub live diary = @saved.value

// Saved text that the next save would lose some of.
data Damage { area: StorageArea, text: Text }

// The notice shows for as long as there's any.
var damage: List<Damage> = []
live other_tabs = storage.watch(diary_key, on.outside_change: @damage = find_damage())

task check_season {
  restart on play.choice

  @damage = find_damage()
}

fn find_damage() -> List<Damage> {
  var found = List<Damage>()
  for area in [StorageArea.unsent, StorageArea.local] {
    text = Storage.get(area, diary_key) else continue
    if is_all_readable(text, play.choice.name(), play.season.puzzle) { break }
    found.push(Damage { area, text })

    // The earlier diary only matters if this is no diary at all.
    if Diary.read(text) is not none { break }
  }

  found
}

// Saves the open season's game.
pub fn record(game: Game) {
  keep_damaged_text()
  name = play.choice.name()
  @saved.change(it => it.record(name, game))
  @damage = find_damage()
}

// Adds one to the open season's count of hints.
pub fn count_hint() {
  keep_damaged_text()
  (name, puzzle) = (play.choice.name(), copy play.season.puzzle)
  @saved.change(it => it.count_hint(name, puzzle))
  @damage = find_damage()
}

// Takes in any save by another tab that this one didn't hear of.
pub fn catch_up() { @saved.read_again() }

fn keep_damaged_text() {
  for found in find_damage() {
    // A frozen tab misses other tabs' writes, and this save mends the damage before the notice
    // shows.
    if not @damage.has(found) { toasts.show(notice, kind: :warning, duration: 0s) }
    _ = Storage.set(found.area, "{diary_key}.unread", found.text)
  }
}

pub view Notice() {
  if not @damage.is_empty() { <p class="notice alert warning" role="alert">{notice}</p> }
}
