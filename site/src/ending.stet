// The card that's laid over the comb when a season ends.
import browser
import icons { Icon }
import widgets/toasts
import ./answer
import ./art
import ./motion
import ./picker
import ./play
import ./presses { is_repeat_click }
import ./progress { next_chapter }
import ./rosette { Rosette }
import ./saves

pub var is_put_away = false
pub live is_showing = play.game.is_over() and not motion.is_busy and not @is_put_away

pub fn put_away() {
  if @is_showing { @is_put_away = true }
}

task bring_back {
  restart on play.choice, play.game

  @is_put_away = false
}

pub view Ending(on.browse) {
  <section id="ending" class="ending panel" tabindex="-1" autofocus aria-labelledby="ending-title">
    if play.rosette is some(rosette) {
      <Won rosette={rosette} on.browse={on.browse()}/>
    } else {
      <Lost/>
    }
  </section>
}

view Won(rosette: Rosette, on.browse) {
  live harvests = play.game.harvests.size
  live is_year_done = play.choice is :chapter(_) and next_chapter(saves.diary) is none

  <div class="awards">
    <art.Prize rosette={rosette}/>
    if play.star is some(color) { <art.Star color={color}/> }
  </div>
  <h2 id="ending-title">
    if @is_year_done { "A whole year of honey!" } else { "{rosette.title}!" }
  </h2>
  <Remark>
    "You jarred {play.game.puzzle.orders.sum(order => order.measures)} measures in {@harvests} harvests. "
    match rosette {
      :gold => "It can’t be done in fewer."
      :blue => "Do it in {play.season.par()} for gold."
    }
    if play.hint_count > 0 {
      " " <span class="hints">"With {play.hint_count.with_noun("hint", "hints")}."</span>
    }
  </Remark>
  <div class="row">
    <Onward on.browse={on.browse()}/>
    if rosette == :blue {
      <button on.click={play.start_over()}>"Try for gold"</button>
    }
    <answer.Offer/>
  </div>
  <div class="row asides">
    <button class="ghost small" on.click={await copy_link()}>
      <Icon name={icons.link}/>"Copy a link for a friend"
    </button>
    <SeeComb/>
  </div>
}

// A second click is the rest of a double click on whatever brought the card up.
view SeeComb() {
  <button class="ghost small" on.click={if not is_repeat_click(event) { put_away() }}>
    <Icon name={icons.eye}/>"See the comb"
  </button>
}

view Onward(on.browse) {
  if play.choice is :chapter(index) and next_chapter(saves.diary, from: index) is some(next) {
    // A second click is the rest of a double click on the link that opened this season.
    <a
      class="button primary"
      href={play.link_to(next)}
      on.click={if is_repeat_click(event) { event.prevent_default() }}
    >
      "Next season"
    </a>
  } else if play.choice is :wild(grade, _) {
    <button class="primary" on.click={picker.open_wild_comb(grade)}>"Another wild comb"</button>
  } else {
    <button class="primary" on.click={on.browse()}>"More combs"</button>
  }
}

view Lost() {
  live unfilled = play.game.open_orders().map(order => order.label())

  <h2 id="ending-title">"The blossom is over"</h2>
  <Remark>
    "Still wanted: {@unfilled.join(", ")}. There is a way, and the bees don’t mind trying again."
  </Remark>
  <div class="row">
    <button class="primary" on.click={play.start_over()}>"Try again"</button>
    <answer.Offer/>
  </div>
  <SeeComb/>
}

// The answer's warning is laid in place of these words, so that the button stays where it is.
view Remark(children: view()) {
  <div class="remark">
    <p class.covered={answer.warning is not none}>children()</p>
    if answer.warning is some(warning) { <p role="alert">{warning}</p> }
  </div>
}

fn copy_link() {
  if await Clipboard.write(window.location.href) {
    toasts.show("The link is copied.", kind: :success)
  } else {
    toasts.show("This browser wouldn’t copy it. The page’s own address is the link.")
  }
}
