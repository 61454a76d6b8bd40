// The player's benches, and the larger premises that they could move to.
import icons { Icon }
import ../rules/inventions { Invention }
import ../session
import ./emblems { emblem }
import ./invention_card { show_card }
import ./words { pounds }

pub view Laboratory() {
  live game = session.game
  live experiments = @game.ready_to_fund().size
  live copies = @game.ready_to_copy().size

  <section class="laboratory" aria-label="Your laboratory">
    <header>
      <h2>"Your {@game.premises.label.lower_ascii()}"</h2>
      <small>"Lectures pay {pounds(@game.premises.lecture_fee)} a point of renown"</small>
    </header>
    <ul class="benches">
      for invention in @game.registry.experiments_of(:you) {
        work = @game.registry.works[invention]
        <Bench invention={invention} label={invention.label} begun={work.begun} due={work.found}/>
      }
      for invention in @game.registry.copies_of(:you) {
        replica = @game.registry.works[invention].replica else continue
        <Bench
          invention={invention}
          label="Copy of {invention.label}"
          begun={replica.begun}
          due={replica.due}
        />
      }
      if @game.free_benches(:you) > 0 {
        <li class="free" class.wasted={@experiments + @copies > 0}>
          "{@game.free_benches(:you).with_noun("free bench", "free benches")}: "
          {what_is_ready(@experiments, @copies)}
        </li>
      }
    </ul>
    <Threats/>
    if @game.premises.next() is some(larger) {
      <button
        id="expand"
        disabled={@game.cash(:you) < larger.price}
        on.click={session.play(:expand)}
      >
        "Expand for {pounds(larger.price)}"
        <small>"{larger.benches} benches, lectures at {pounds(larger.lecture_fee)}"</small>
      </button>
    }
  </section>
}

// The player's secrets that are at risk or being copied.
view Threats() {
  live game = session.game
  live threats = Invention.all.filter_map(secret => (secret, try @game.threat_to(secret)))

  if @threats.is_empty() { return }
  <ul class="threats" aria-label="Secrets at risk or being copied">
    for (secret, threat) in @threats key secret {
      <li>
        <button
          class="link"
          aria-label="Show your secret {secret.label}"
          on.click={show_card(secret)}
        >
          {secret.label}
        </button>
        " "
        <span>
          match threat {
            :at_risk(_) => "At risk"
            :being_copied(replica) => "{words.is_copying(replica.copier)} it until {replica.due}"
          }
        </span>
      </li>
    }
  </ul>
}

view Bench(invention: Invention, label: Str, begun: Int, due: Int) {
  <li class="busy">
    <Icon name={emblem(invention)}/>
    <span>{label}</span>
    <progress
      aria-label="Progress on {label}"
      max={due - begun}
      value={session.game.year - begun}
    ></progress>
    <small>"due {due}"</small>
  </li>
}

// As in "2 experiments and 1 copy are ready to fund".
fn what_is_ready(experiments: Int, copies: Int) -> Text {
  var kinds = List<Text>()
  if experiments > 0 {
    kinds.push(experiments.with_noun("experiment", "experiments"))
  }

  if copies > 0 { kinds.push(copies.with_noun("copy", "copies")) }
  match experiments + copies {
    0 => "nothing you can fund now"
    1 => "{kinds[0]} is ready to fund"
    else => "{words.listed(kinds)} are ready to fund"
  }
}

test what_is_ready {
  6, 0 => "6 experiments are ready to fund"
  0, 1 => "1 copy is ready to fund"
  1, 2 => "1 experiment and 2 copies are ready to fund"
}
