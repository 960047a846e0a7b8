// Plays at random while storage fills and empties, and compares the page with a plain model.
import random
import test_tabs { BrowserTab, css }
import ./almanac { chapters }
import ./helpers { card, harvest, open_game, saved_diary, status, unsaved_notice, warning }

with test_tabs

// The ways to a gold and a blue rosette, in seasons 1 and 2.
const ways: List<List<List<Int>>> = [[[9, 17, 0], [9, 17, 7, 0]], [[5, 6, 3, 6], [5, 6, 14, 3, 6]]]
const no_win = 99

// One season's play. `moves` is none where a tab has no unsaved game.
data Play { moves: List<Int>? = none, best: Int = no_win, star: Int = no_win, hints: Int = 0 }

fn Play.over(self, older: Play) -> Play {
  Play {
    moves: if @moves is none { older.moves } else { @moves },
    best: min(@best, older.best),
    star: min(@star, older.star),
    hints: max(@hints, older.hints),
  }
}

const nothing: List<Play> = [Play {}, Play {}]

data Player { tab: BrowserTab, season: Int = 0, unsaved: List<Play> = nothing }
data World { players: List<Player>, stored: List<Play> = nothing, is_full: Bool = false }

fn World.seen_by(self, who: Int) -> Play {
  player = @players[who]
  player.unsaved[player.season].over(@stored[player.season])
}

fn World.moves(self, who: Int) -> List<Int> { @seen_by(who).moves else [] }

fn World.save(edit self, who: Int, play: Play) {
  edit player = @players[who]
  player.unsaved[player.season] = play.over(player.unsaved[player.season])
  if @is_full { return }
  for season in 0..2 {
    @stored[season] = player.unsaved[season].over(@stored[season])
  }

  player.unsaved = nothing
}

// Plays one of the ways, but for its last `short` harvests.
fn World.follow(edit self, who: Int, way: Int, short: Int) {
  (tab, moves) = (@players[who].tab, copy ways[@players[who].season][way])
  if not @moves(who).is_empty() {
    tab.press("r")
    @save(who, Play { moves: [] })
  }

  for count in 1..=moves.size - short {
    harvest(tab, moves[count - 1..count])
    best = if count == moves.size { count } else { no_win }
    star = if @seen_by(who).hints == 0 { best } else { no_win }
    @save(who, Play { moves: List.filled_by(count, at => moves[at]), best, star })
    @expect_same()
  }
}

fn World.undo(edit self, who: Int) {
  var moves = @moves(who)
  if moves.pop() is none { return }
  @players[who].tab.press("u")
  @save(who, Play { moves })
}

// A step is counted if it's shown.
fn World.hint(edit self, who: Int) {
  tab = copy @players[who].tab
  before = status(tab)
  tab.press("h")
  if status(tab) == before or status(tab)[1] == warning[1] { return }
  @save(who, Play { hints: @seen_by(who).hints + 1 })
}

fn World.change_season(edit self, who: Int) {
  edit player = @players[who]
  player.season = 1 - player.season
  player.tab.press("s")
  player.tab.click(css(".picker li:nth-child({player.season + 1}) a"))
}

fn World.expect_same(self) {
  saved = saved_diary(@players[0].tab)
  for season, play in @stored {
    name = "{season + 1}"
    game = saved.game(name, chapters[season].season.puzzle)
    expect game.moves().map(cell => Int(cell)) == (play.moves else [])
    expect (saved.best(name) else no_win, saved.unaided(name) else no_win, saved.hints(name))
      == (play.best, play.star, play.hints)
  }

  for who, player in @players {
    expect player.tab.is_visible(unsaved_notice) == (player.unsaved != nothing)
    expect not player.tab.is_visible("Dismiss")
    expect player.tab.count(css(".calendar .past")) == @moves(who).size
    expect card(player.tab) == @expected_card(who)
  }
}

fn World.expected_card(self, who: Int) -> List<Text> {
  (play, wins) = (@seen_by(who), ways[@players[who].season])
  if not wins.has(@moves(who)) { return [] }
  var card: List<Text> = [if @moves(who) == wins[0] { "Gold rosette" } else { "Blue rosette" }]
  if play.star < no_win {
    card.push(if play.star == wins[0].size { "Gold star" } else { "Blue star" })
  }

  if play.hints > 0 { card.push("With {play.hints.with_noun("hint", "hints")}.") }
  card
}

fn World.act(edit self, who: Int, edit rng: random.Rng) {
  if rng.below(4) == 0 { @change_season(who) }
  match rng.below(8) {
    0..=3 => @follow(who, rng.below(2), short: rng.below(2) * 2)
    4 => @undo(who)
    5 | 6 => for _ in 0..2 { @hint(who) }
    else => @players[who].tab.click("Sound")
  }

  @expect_same()
}

// Storage fills and is freed again, while the tabs take turns.
fn play_at_random(tabs: Int, seed: Int) {
  players = List.filled_by(tabs, _ => Player { tab: open_game("1", has_reduced_motion: true) })
  var world = World { players }
  var rng = random.new(seed), who = 0
  for round in 0..6 {
    world.is_full = round % 2 == 0
    world.players[0].tab.set_storage_full(world.is_full)
    for _ in 0..if world.is_full { 1 + rng.below(2) } else { 2 } {
      world.act(who, edit rng)
      who = (who + 1) % tabs
    }

    if rng.below(6) == 0 {
      world.players[who].tab.reload()
      world.players[who].unsaved = nothing
      world.expect_same()
    }
  }
}

test "a tab says so just while it has unsaved play, and saves all of it when it next can" {
  set_time_limit(3m)
  play_at_random(1, each(0..3))
}

test "whichever saves fail, no tab's play is lost to another's, and no star follows a saved hint" {
  set_time_limit(4m)
  play_at_random(2, each(0..8))
}
