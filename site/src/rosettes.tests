// A result that has been earned is never lost, whatever is done on the page.
import test_tabs { BrowserTab, css, open_tab, wait }
import ./commands
import ./diaries { entry }
import ./helpers { Scene, at_each_control, enter_scene, harvest, rosettes, saved_diary }

with test_tabs

const earned = [
  entry("2", moves: [5], best: 4, unaided: 5, hints: 2),
  entry("12", best: 8, unaided: 8),
  entry("2027-02-01", best: 5, hints: 7),
  entry("tricky-7", best: 6),
]

fn expect_results_kept(tab: BrowserTab, scene: Scene) {
  wait(3s)
  saved = saved_diary(tab)
  expect saved.best(scene.season) == 3 and saved.best("2") == 4 and saved.best("12") == 8
  expect saved.best("2027-02-01") == 5 and saved.best("tricky-7") == 6
  expect saved.unaided("2") == 5 and saved.unaided("12") == 8
  expect saved.hints("2") == 2 and saved.hints("2027-02-01") == 7

  // None of these wins a game, so none earns a star, even where a win is showing.
  expect saved.unaided(scene.season) is none
}

test "a link to no season leaves a gold rosette alone" {
  tab = open_tab("/")
  harvest(tab, [9, 17, 0])
  tab.visit("/?season=13")
  expect tab.is_visible("That link doesn’t lead to a season, so here’s another.")
  expect rosettes(tab) == ["1 gold"]
  tab.reload()
  expect rosettes(tab) == ["1 gold"]
}

test "no control, key or step through the history loses a result" {
  set_time_limit(4m)
  scene = Scene.all[each(0..Scene.all.size)]
  tab = open_tab("/")
  tab.set_frame_rate(4)
  at_each_control(tab, scene, earned, () => {
    tab.click(css(":focus"))
    expect_results_kept(tab, scene)
  })

  for command in commands.all {
    enter_scene(tab, scene, earned)
    tab.press(command.keys)
    tab.press("escape")
    expect_results_kept(tab, scene)
  }

  tab.visit("/?season=2")
  for key in ["u", "r"] { tab.press(key) }
  tab.back()
  tab.forward()
  expect_results_kept(tab, scene)
}
