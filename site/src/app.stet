// The page as a whole.
import icons { Icon }
import widgets/toasts
import ./art
import ./board { Board }
import ./calendar { Calendar }
import ./forecast { Forecast }
import ./ending { Ending }
import ./motion
import ./orders { Orders }
import ./picker { Picker }
import ./play
import ./controls { Controls }

var is_picking = false

view Page() {
  <div class="page">
    <art.Definitions/>
    <header class="masthead">
      <h1><art.Token honey={:clover}/>"A Year of Honey"</h1>
      <button on.click={@is_picking = true}><Icon name={icons.layout_grid}/>"Seasons"</button>
    </header>
    <main>
      <div class="side before">
        <Heading/>
        <Calendar game={play.game}/>
      </div>
      <div class="stage">
        <Board/>
        if play.game.is_over() and not motion.is_busy { <Ending on.browse={@is_picking = true}/> }
      </div>
      <div class="side after">
        <Orders key={play.choice.name()} game={play.game}/>
        <Forecast/>
      </div>
      <Controls/>
    </main>
    if @is_picking { <Picker on.close={@is_picking = false}/> }
    <toasts.ToastList/>
  </div>
}

view Heading() {
  live heading = play.choice.heading()

  <title>"{@heading.title} · A Year of Honey"</title>
  <hgroup class="heading">
    <p class="kicker">{@heading.kicker}</p>
    <h2>{@heading.title}</h2>
    <p class="note">{@heading.note}</p>
  </hgroup>
}
