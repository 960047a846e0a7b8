// The page as a whole.
import icons { Icon }
import site
import widgets/shortcuts
import widgets/toasts
import ./sound
import ./answer { Answer }
import ./art
import ./board { Board }
import ./calendar { Calendar }
import ./commands { Action }
import ./controls { Controls }
import ./ending { Ending }
import ./focus
import ./forecast { Forecast }
import ./help { Help }
import ./hints
import ./meadow { Meadow }
import ./motion
import ./orders { Orders }
import ./picker { Picker }
import ./play
import ./saves

const config = site.Config { base: "./" }

// Nothing on the page can replace or erase the diary. It's written only by saving a game or
// counting a hint, and by the claims on Diary and Unsaved neither loses a result or lowers a count.
claim never uses Storage.set except [saves.record, saves.count_hint, sound.toggle]

type Overlay = picker | help

var overlay: Overlay? = none
var listener = shortcuts.Listener()

fn run(command: Action) {
  match command {
    :undo => play.undo()
    :start_over => play.start_over()
    :hint => hints.ask()
    :seasons => @overlay = :picker
    :help => @overlay = :help
  }
}

view Page() {
  <div
    class="page"
    on.keydown={
      focus.note_key()

      // A held Escape may have begun by closing a dialog.
      if event.key == "Escape" and not event.repeat { ending.put_away() }
      command = @listener.press(event, commands.all) else return

      // Each hint is counted, so a held key takes only one.
      if not (command == :hint and event.repeat) { run(command) }
    }
    on.keyup={focus.note_key()}
  >
    <art.Definitions/>
    <Meadow blossom={play.game.next_blossom()}/>
    <Masthead/>
    <main>
      <div class="side before">
        <Heading/>
        <Calendar game={play.game} par={play.season.par()}/>
      </div>
      <div class="stage">
        <Board/>
        if ending.is_showing { <Ending on.browse={run(:seasons)}/> }
      </div>
      <div class="side after">
        <Orders key={play.choice.name()} game={play.game}/>
        <Forecast/>
      </div>
      <Controls/>
    </main>
    if @overlay == :picker { <Picker on.close={@overlay = none}/> }
    if @overlay == :help { <Help on.close={@overlay = none}/> }
    if answer.turns is some(turns) { <Answer turns={turns}/> }
    <toasts.ToastList/>
  </div>
}

view Masthead() {
  <header class="masthead">
    <h1><art.Token honey={:clover}/>"A Year of Honey"</h1>
    <saves.Notice name={play.choice.name()} puzzle={play.season.puzzle}/>
    <sound.Switch/>
    <button class="ghost" aria-label="How to play" on.click={run(:help)}>
      <Icon name={icons.circle_help}/><span class="roomy-only">"How to play"</span>
    </button>
    <button aria-label="Seasons" on.click={run(:seasons)}>
      <Icon name={icons.layout_grid}/><span class="roomy-only">"Seasons"</span>
    </button>
  </header>
}

view Heading() {
  live heading = play.choice.heading()

  <title>"{@heading.title} · A Year of Honey"</title>
  <hgroup class="heading">
    <p class="kicker">{@heading.kicker}</p>
    <h2>{@heading.title}</h2>
    <p class="note">{@heading.note}</p>
  </hgroup>
}
