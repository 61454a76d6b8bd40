// The player's benches, and the larger premises that they could move to.
import icons { Icon }
import ../rules/inventions { Invention }
import ../session
import ./emblems { emblem }
import ./words { pounds }

pub view Laboratory() {
  live game = session.game
  live ready = @game.ready_to_fund().size

  <section class="laboratory" aria-label="Your laboratory">
    <header>
      <h2>"Your {@game.premises.label.lower_ascii()}"</h2>
      <small>"Lectures pay {pounds(@game.premises.lecture_fee)} a point of renown"</small>
    </header>
    <ul class="benches">
      for invention in @game.registry.experiments_of(:you) { <Bench invention={invention}/> }
      if @game.free_benches(:you) > 0 {
        <li class="free" class.wasted={@ready > 0}>
          "{@game.free_benches(:you).with_noun("free bench", "free benches")}: "
          if @ready > 0 {
            "{@ready.with_noun("experiment is", "experiments are")} ready to fund"
          } else {
            "nothing you can fund now"
          }
        </li>
      }
    </ul>
    if @game.premises.next() is some(larger) {
      <button
        id="expand"
        disabled={@game.cash(:you) < larger.price}
        on.click={session.play(:expand)}
      >
        "Expand for {pounds(larger.price)}"
        <small>"{larger.benches} benches, lectures at {pounds(larger.lecture_fee)}"</small>
      </button>
    }
  </section>
}

view Bench(invention: Invention) {
  work = session.game.registry.works.get(invention) else return

  <li class="busy">
    <Icon name={emblem(invention)}/>
    <span>{invention.label}</span>
    <progress
      aria-label="Progress on {invention.label}"
      max={work.found - work.begun}
      value={session.game.year - work.begun}
    ></progress>
    <small>"due {work.found}"</small>
  </li>
}
