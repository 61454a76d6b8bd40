// Every discovery, placed by its year and its branch, and joined to the ideas that it came from.
import icons { Icon }
import ../rules/calendar { closing_year, first_year, turns }
import ../rules/game { Game }
import ../rules/inventions { Branch, Invention }
import ../rules/legacy
import ../rules/workshops { Workshop }
import ../views/chart_frame { ChartFrame }
import ../views/emblems { emblem }
import ../views/words { pounds, short_name }

const margin = 46
const year_width = 25

// The words beside an idea of the first year need this much more room on the left.
const gutter = 74

// The years are marked along the top, and their rules begin below them.
const mark_baseline = 13
const rule_top = 20

// The copier's name above the largest idea in the first lane clears the years' marks.
const first_lane_y = 68

// The largest idea's name clears the copier's name above the largest idea in the next lane.
const lane_height = 110

// This holds the names under the last lane, and then the zoom buttons.
const room_below_lanes = 112

const last_lane_y = first_lane_y + (Branch.all.size - 1) * lane_height
const tree_width = gutter + 2 * margin + turns * year_width
const tree_height = last_lane_y + room_below_lanes

// An idea grows with its takings, up to the size that the lanes allow for.
const least_radius = 13.0
const most_growth = 19.0

// An idea's words are this far from its edge, and its name has two lines. These suit the sizes of
// type in family_tree.css.
const word_gap = 8.0
const line_height = 13.0

// A copier's name takes this much for each letter, and keeps this far from a neighbour's.
const credit_letter_width = 5
const credit_gap = 5

// An idea that's between two lanes has no room above or below, so its words go beside it.
data Place { x: Int, y: Int, is_between_lanes: Bool = false }

fn x_in(year: Int) -> Int { margin + (year - first_year) * year_width }

// Each branch has a lane. The wire belongs to them all, so it sits halfway down.
fn place(game: Game, invention: Invention) -> Place {
  x = x_in(game.registry.works[invention].found)
  if invention == :wire {
    Place { x, y: (first_lane_y + last_lane_y) / 2, is_between_lanes: true }
  } else {
    Place { x, y: first_lane_y + Int(invention.branch) * lane_height }
  }
}

// Where an idea's words go, from its centre. Each y is a baseline.
data Lettering { x: F64, name_y: F64, credit_y: F64 }

// The name hangs just under the idea, and the copier's stands above it.
fn lettering_around(radius: F64) -> Lettering {
  Lettering { x: 0.0, name_y: radius + (line_height + 1.0), credit_y: -radius - word_gap }
}

// The name's two lines straddle the idea's centre, and the copier's is a line and a bit above them.
fn lettering_beside(radius: F64) -> Lettering {
  name_y = -2.0
  Lettering { x: -radius - word_gap, name_y, credit_y: name_y - (line_height + 3.0) }
}

// "Copied by" is drawn at this width in any font, and is narrower if a neighbour in its lane is
// close.
fn credit_width(game: Game, invention: Invention, credit: Str) -> Int {
  here = place(game, invention)
  var width = credit_letter_width * credit.size
  for other in game.registry.discoveries_up_to(closing_year) {
    there = place(game, other)
    if other != invention and there.y == here.y {
      width = min(width, (there.x - here.x).abs() - credit_gap)
    }
  }

  width
}

fn copier_by(game: Game, invention: Invention, year: Int) -> Workshop? {
  replica = try game.registry.works[invention].replica
  if replica.due <= year { replica.copier } else { none }
}

// Discoveries and copies after `year` aren't drawn yet.
pub view FamilyTree(game: Game, year: Int) {
  var chosen: Invention? = none
  live found = game.registry.discoveries_up_to(year)

  // Another tab may have put a game in this one's place, in which the chosen idea was never found.
  live traced = game.registry.discoveries_up_to(closing_year).first_where(it => @chosen == it)

  fn is_faded(invention: Invention) -> Bool {
    focus = @traced else return false
    not (invention == focus
      or legacy.descends_from(game, invention, focus)
      or legacy.descends_from(game, focus, invention))
  }

  <p id="lineage" role="status">
    if @traced is some(invention) {
      {lineage(game, invention)}
    } else {
      "A larger idea took more money, and a thicker line carried more in licences and royalties. Choose an idea to trace its family."
    }
  </p>
  <ChartFrame label="Family tree of ideas" width={tree_width} height={tree_height} focus_x={0}>
    <svg class="tree" data-chart viewBox="{-gutter} 0 {tree_width} {tree_height}">
      for mark in 1825..closing_year by 5 {
        <path class="rule" d="M {x_in(mark)} {rule_top} V {tree_height}"/>
        <text class="mark" x={x_in(mark)} y={mark_baseline}>{mark}</text>
      }
      for child in @found {
        for parent in game.registry.web.plan(child).needs {
          <g class.faded={is_faded(parent) or is_faded(child)}>
            <Descent game={game} parent={parent} child={child}/>
          </g>
        }
      }
      for invention in @found {
        <g class.faded={is_faded(invention)}>
          <Idea
            game={game}
            invention={invention}
            copier={copier_by(game, invention, year)}
            is_chosen={@chosen == invention}
            on.choose={@chosen = if @chosen == invention { none } else { invention }}
          />
        </g>
      }
    </svg>
  </ChartFrame>
}

view Descent(game: Game, parent: Invention, child: Invention) {
  live tribute = legacy.tribute(game, parent, child)

  (from, to) = (place(game, parent), place(game, child))
  middle = (from.x + to.x) / 2

  <path
    class="descent"
    data-link="{parent.name} {child.name}"
    data-owner={game.registry.works[parent].owner.name}
    stroke-width={1.0 + F64(@tribute).sqrt() / 9.0}
    d="M {from.x} {from.y} C {middle} {from.y} {middle} {to.y} {to.x} {to.y}"
  />
}

view Idea(game: Game, invention: Invention, copier: Workshop?, is_chosen: Bool, on.choose) {
  live takings = legacy.lifetime_takings(game, invention)
  live radius = least_radius + min(F64(@takings).sqrt() / 11.0, most_growth)
  live lines = invention.label.cut_last(' ')

  at = place(game, invention)
  credit = copier.map(it => "Copied by {short_name(it)}")
  lettering = if at.is_between_lanes {
    lettering_beside(@radius)
  } else {
    lettering_around(@radius)
  }

  <g
    class="idea"
    class.words-beside={at.is_between_lanes}
    role="button"
    tabindex="0"
    aria-label="Trace {invention.label}"
    aria-description={credit}
    aria-pressed={is_chosen}
    data-owner={game.registry.works[invention].owner.name}
    transform="translate({at.x} {at.y})"
    on.click={on.choose()}
    on.keydown.enter={on.choose()}
    on.keydown.space.prevent={on.choose()}
  >
    <circle r={@radius}/>
    <g transform="scale(0.72) translate(-12 -12)"><Icon name={emblem(invention)}/></g>
    <text x={lettering.x} y={lettering.name_y}>{@lines.0}</text>
    <text x={lettering.x} y={lettering.name_y + line_height}>{@lines.1 else ""}</text>
    if credit is some(label) {
      <g class="copier" data-owner={copier?.name}>
        <circle r={@radius + 3.5}/>
        <text
          x={lettering.x}
          y={lettering.credit_y}
          textLength={credit_width(game, invention, label)}
          lengthAdjust="spacingAndGlyphs"
        >
          {label}
        </text>
      </g>
    }
  </g>
}

fn lineage(game: Game, invention: Invention) -> Text {
  work = game.registry.works[invention]
  takings = legacy.lifetime_takings(game, invention)
  paid = game.registry.web.plan(invention).needs.sum(need => legacy.tribute(game, need, invention))
  descendants = game.registry.discoveries_up_to(closing_year)
    .count(other => legacy.descends_from(game, other, invention))
  copied: Text = match work.replica {
    some(replica) => {
      part = pounds(legacy.takings_of(game, replica.copier, invention))
      " {replica.copier.label} finished a copy in {replica.due}, and had {part} of those takings."
    }
    none => ""
  }

  "{work.owner.label} found {invention.label} in {work.found}. It took {pounds(takings)} from sales and patents, "
    + "paid {pounds(paid)} to earlier patents, and led to {descendants.with_noun("invention", "inventions")}.{copied}"
}
