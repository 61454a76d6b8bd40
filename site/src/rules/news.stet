// What has happened so far, as the town's newspaper would have it.
import ./calendar
import ./game { Game }
import ./inventions { Invention }
import ./registry { Replica, Work }
import ./web { Craze }

pub type Event =
  | began(Invention)
  | found(Invention)
  | patented(Invention, expires: Int)
  | waived(Invention)
  | published(Invention)
  | expired(Invention)
  | began_copy(Invention, Replica)
  | finished_copy(Invention, Replica)
  | orders(device: Invention, customer: Invention)
  | craze(Craze)

pub data Story { year: Int, event: Event }

// The newest comes first.
pub fn stories(game: Game) -> List<Story> {
  var all = game.registry.web.crazes.map(craze => Story { year: craze.from, event: :craze(craze) })
  for invention, work in game.registry.works { all.extend(stories_of(game, invention, work)) }
  all.retain(story => calendar.first_year <= story.year <= game.year)

  all.sort_by(story => (story.year, time_of_year(story.event)))
  all.reversed()
}

// Copies finish first thing in a year, and rivals begin their projects last thing. The player lets
// rivals off before that, having heard of the year's discoveries.
fn time_of_year(event: Event) -> Int {
  match event {
    :finished_copy(_, _) => 0
    :waived(_) => 2
    :began(_) | :began_copy(_, _) => 3
    else => 1
  }
}

fn stories_of(game: Game, invention: Invention, work: Work) -> List<Story> {
  var events: List<(Int, Event)> = [
    (work.begun, :began(invention)),
    (work.found, :found(invention)),
  ]
  match work.stage {
    :patented(patent) => {
      events.push((patent.granted, :patented(invention, patent.expires)))
      if patent.waived is some(year) { events.push((year, :waived(invention))) }
      events.push((patent.expires, :expired(invention)))
    }
    :published(year) => events.push((year, :published(invention)))
    :underway | :secret | :out => {}
  }

  if work.replica is some(replica) {
    events.push((replica.begun, :began_copy(invention, replica)))
    events.push((replica.due, :finished_copy(invention, replica)))
  }

  if game.registry.web.plan(invention).buys is some(device)
      and game.registry.discovery(device) is some(supplier) {
    events.push((max(work.found, supplier.found), :orders(device, invention)))
  }

  events.map(((year, event)) => Story { year, event })
}
