// The rules, with a worked example that's played by the game's own code.
import widgets/shortcuts
import ./almanac
import ./commands
import ./flow { Flow }
import ./geometry
import ./modal { Modal }
import ./motion
import ./picture

const before = almanac.comb_of(:small_star, "hc c  hc l  cl l  ll h  hl h  ch l")
const taken = before.patch_at(0)
const after = before.repacked(taken, :lime)

pub view Help(on.close) {
  <Modal class="help" title="How to keep bees" on.close={on.close()}>
    <ol>
      <Step
        title="Harvest a patch"
        text="You take all of the touching cells of one color, and get one measure from each."
      >
        <picture.Patches comb={before} orders={[]}/>
        <picture.Outline frame={before.frame} cells={taken}/>
      </Step>
      <Step
        title="The bees repack"
        text="Honey slides inward along the arrows, in order. The calendar’s next blossom fills the gaps."
      >
        <motion.Sprites sprites={Flow(before, taken, :lime).sliding(0.0)}/>
        <picture.Tracks frame={before.frame}/>
        <picture.Paths frame={before.frame} blossom={:lime} taken={taken}/>
      </Step>
      <Step
        title="Fill the orders"
        text="An order takes one harvest of exactly its size. A patch that fits has a ring round its number."
      >
        <picture.Patches comb={after} orders={[after.batch_of(after.patch_at(0))]}/>
      </Step>
    </ol>
    <p>
      "Each harvest takes a month. Fill every order before the calendar runs out for a blue rosette, "
      "and in the fewest harvests possible for a gold one. Undo and the look ahead are free."
    </p>
    <p>
      "Win a season before its first hint for a star as well, blue or gold in the same way. "
      "Hint goes a step at a time: whether there’s still a way to gold, then which order to fill "
      "next, then which patch to take. Each step counts as one hint, and starting over doesn’t clear the count. "
      "If a season ends without gold, its card can show the answer. That counts as a hint if you’ve had none."
    </p>
    <div class="keys">
      <p>"On the comb, the arrow keys move and Enter harvests. Escape puts the last card away."</p>
      <shortcuts.Sheet commands={commands.all}/>
    </div>
  </Modal>
}

view Step(title: Str, text: Str, children: view()) {
  <li>
    <svg viewBox={geometry.view_box(before.frame, geometry.room_for_bees)} aria-hidden="true">
      <picture.Wax frame={before.frame}/>
      children()
    </svg>
    <h3>{title}</h3>
    <p>{text}</p>
  </li>
}
