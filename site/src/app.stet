// The page as a whole.
import icons { Icon }
import ./almanac
import ./art
import ./board { Board }
import ./calendar { Calendar }
import ./forecast { Forecast }
import ./orders { Orders }
import ./play
import ./words

view Page() {
  <div class="page">
    <art.Definitions/>
    <header class="masthead">
      <h1><art.Token honey={:clover}/>"A Year of Honey"</h1>
    </header>
    <main>
      <div class="side before">
        <Heading/>
        <Calendar game={play.game}/>
      </div>
      <div class="stage"><Board/></div>
      <div class="side after">
        <Orders game={play.game}/>
        <Forecast/>
      </div>
      <Controls/>
    </main>
  </div>
}

view Heading() {
  <hgroup class="heading">
    <p class="kicker">"Season 1 of {almanac.chapters.size}"</p>
    <h2>{almanac.chapters[0].title}</h2>
    <p class="note">{almanac.chapters[0].note}</p>
  </hgroup>
}

view Controls() {
  live is_untouched = play.game.harvests.is_empty()

  <div class="controls">
    <div role="status">
      <p class="news">{words.news(play.game)}</p>
      <p class="outlook" class.urgent={play.game.is_short_of_time()}>{words.outlook(play.game)}</p>
    </div>
    <div class="buttons">
      <button disabled={@is_untouched} on.click={play.undo()}>
        <Icon name={icons.undo_2}/>"Undo"
      </button>
      <button disabled={@is_untouched} on.click={play.go_back(0)}>
        <Icon name={icons.rotate_ccw}/>"Start over"
      </button>
    </div>
  </div>
}
