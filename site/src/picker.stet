// The dialog in which to choose a season.
import locale
import router
import ./almanac { chapters }
import ./art
import ./choice { ChapterIndex, Choice }
import ./geometry
import ./modal { Modal }
import ./picture
import ./play
import ./progress { chapter_rosette }
import ./saves
import ./wild { Grade }

pub view Picker(on.close) {
  var today = locale.local_date(Clock.now())

  <Modal class="picker" title="Choose a season" on.close={on.close()}>
    <ol>
      for index in 0..chapters.size {
        <li><ChapterLink index={index} on.pick={on.close()}/></li>
      }
    </ol>
    <div class="extras">
      if @today is some(date) {
        <section>
          <h3>"Comb of the day"</h3>
          <p>"A new one every morning, the same for everyone."</p>
          <a class="button" href={play.link_to(:daily(date))} on.click={on.close()}>
            if saves.diary.best(Choice.daily(date).name()) is none {
              "Play today’s"
            } else {
              "Solved today. Play it again"
            }
          </a>
        </section>
      }
      <section>
        <h3>"Wild combs"</h3>
        <p>"As many as you like, each with a checked solution."</p>
        <div class="row">
          for grade in Grade.all {
            <button
              on.click={
                open_wild_comb(grade)
                on.close()
              }
            >
              {grade.title}
            </button>
          }
        </div>
      </section>
    </div>
  </Modal>
}

pub fn open_wild_comb(grade: Grade) {
  router.push(play.link_to(:wild(grade, u32(1 + Random.below(99_999)))))
}

view ChapterLink(index: ChapterIndex, on.pick) {
  live comb = chapters[index].season.puzzle.comb
  live star = saves.diary.star(Choice.chapter(index).name(), chapters[index].season.par())

  <a
    class="chapter"
    href={play.link_to(:chapter(index))}
    aria-current={if play.choice == :chapter(index) { "page" }}
    on.click={on.pick()}
  >
    <svg viewBox={geometry.view_box(@comb.frame, geometry.room_for_rim)} aria-hidden="true">
      <picture.Thumbnail comb={@comb}/>
    </svg>
    <span>"{index + 1}. {chapters[index].title}"</span>
    <div class="awards">
      if chapter_rosette(saves.diary, index) is some(rosette) { <art.Prize rosette={rosette}/> }
      if @star is some(color) { <art.Star color={color}/> }
    </div>
  </a>
}
