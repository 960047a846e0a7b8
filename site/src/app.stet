// The page as a whole.
import icons { Icon }
import widgets/toasts
import ./art
import ./board { Board }
import ./calendar { Calendar }
import ./forecast { Forecast }
import ./ending { Ending }
import ./motion
import ./orders { Orders }
import ./picker { Picker }
import ./play
import ./words

var is_picking = false

view Page() {
  <div class="page">
    <art.Definitions/>
    <header class="masthead">
      <h1><art.Token honey={:clover}/>"A Year of Honey"</h1>
      <button on.click={@is_picking = true}><Icon name={icons.layout_grid}/>"Seasons"</button>
    </header>
    <main>
      <div class="side before">
        <Heading/>
        <Calendar game={play.game}/>
      </div>
      <div class="stage">
        <Board/>
        if play.game.is_over() and not motion.is_busy { <Ending on.browse={@is_picking = true}/> }
      </div>
      <div class="side after">
        <Orders key={play.choice.name()} game={play.game}/>
        <Forecast/>
      </div>
      <Controls/>
    </main>
    if @is_picking { <Picker on.close={@is_picking = false}/> }
    <toasts.ToastList/>
  </div>
}

view Heading() {
  live heading = play.choice.heading()

  <title>"{@heading.title} · A Year of Honey"</title>
  <hgroup class="heading">
    <p class="kicker">{@heading.kicker}</p>
    <h2>{@heading.title}</h2>
    <p class="note">{@heading.note}</p>
  </hgroup>
}

view Controls() {
  live is_untouched = play.game.harvests.is_empty()

  <div class="controls">
    <div role="status">
      <p class="news">{words.news(play.game)}</p>
      <p class="outlook" class.urgent={play.game.is_short_of_time()}>{words.outlook(play.game)}</p>
    </div>
    <div class="buttons">
      <button disabled={@is_untouched} on.click={play.undo()}>
        <Icon name={icons.undo_2}/>"Undo"
      </button>
      <button disabled={@is_untouched} on.click={play.go_back(0)}>
        <Icon name={icons.rotate_ccw}/>"Start over"
      </button>
    </div>
  </div>
}
