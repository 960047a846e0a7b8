import ./almanac
import ./art
import ./geometry
import ./picture

view Page() {
  live puzzle = almanac.chapters[0].season.puzzle

  <main>
    <art.Definitions/>
    <h1>"A Year of Honey"</h1>
    <svg
      viewBox={geometry.view_box(@puzzle.comb.frame, 0.8)}
      width="600"
      role="img"
      aria-label="The comb"
    >
      <picture.Wax frame={@puzzle.comb.frame}/>
      <picture.Patches comb={@puzzle.comb} orders={@puzzle.orders}/>
      <picture.Paths frame={@puzzle.comb.frame} blossom={@puzzle.calendar.first()}/>
    </svg>
  </main>
}
