// Every discovery, placed by its year and its branch, and joined to the ideas that it came from.
import icons { Icon }
import ../rules/calendar { closing_year, first_year, turns }
import ../rules/game { Game }
import ../rules/inventions { Branch, Invention }
import ../rules/legacy
import ../rules/workshops { Workshop }
import ../views/chart_frame { ChartFrame }
import ../views/emblems { emblem }
import ../views/words { pounds, short_name }

const margin = 46
const year_width = 25

// The wire sits between two lanes, so its words go beside it, in this much more room on the left.
const gutter = 74

// The largest idea's name clears the copier's name above the largest idea in the next lane.
const lane_height = 110
const tree_width = gutter + 2 * margin + turns * year_width
const tree_height = Branch.all.size * lane_height + 70

fn x_in(year: Int) -> Int { margin + (year - first_year) * year_width }

fn place(game: Game, invention: Invention) -> (Int, Int) {
  half_lanes = if invention == :wire { Branch.all.size - 1 } else { 2 * Int(invention.branch) }
  (x_in(game.registry.works[invention].found), 68 + half_lanes * lane_height / 2)
}

// "Copied by" is drawn at this width in any font, and is narrower if a neighbour in its lane is
// close.
fn credit_width(game: Game, invention: Invention, credit: Str) -> Int {
  (x, y) = place(game, invention)
  var width = 5 * credit.size
  for other in game.registry.discoveries_up_to(closing_year) {
    (other_x, other_y) = place(game, other)
    if other != invention and other_y == y { width = min(width, (other_x - x).abs() - 5) }
  }

  width
}

fn copier_by(game: Game, invention: Invention, year: Int) -> Workshop? {
  replica = try game.registry.works[invention].replica
  if replica.due <= year { replica.copier } else { none }
}

// Discoveries and copies after `year` aren't drawn yet.
pub view FamilyTree(game: Game, year: Int) {
  var chosen: Invention? = none
  live found = game.registry.discoveries_up_to(year)

  // Another tab may have put a game in this one's place, in which the chosen idea was never found.
  live traced = game.registry.discoveries_up_to(closing_year).first_where(it => @chosen == it)

  fn is_faded(invention: Invention) -> Bool {
    focus = @traced else return false
    not (invention == focus
      or legacy.descends_from(game, invention, focus)
      or legacy.descends_from(game, focus, invention))
  }

  <p id="lineage" role="status">
    if @traced is some(invention) {
      {lineage(game, invention)}
    } else {
      "A larger idea took more money, and a thicker line carried more in licences and royalties. Choose an idea to trace its family."
    }
  </p>
  <ChartFrame label="Family tree of ideas" width={tree_width} height={tree_height} focus_x={0}>
    <svg class="tree" data-chart viewBox="{-gutter} 0 {tree_width} {tree_height}">
      for mark in 1825..closing_year by 5 {
        <path class="rule" d="M {x_in(mark)} 20 V {tree_height}"/>
        <text class="mark" x={x_in(mark)} y="13">{mark}</text>
      }
      for child in @found {
        for parent in game.registry.web.plan(child).needs {
          <g class.faded={is_faded(parent) or is_faded(child)}>
            <Descent game={game} parent={parent} child={child}/>
          </g>
        }
      }
      for invention in @found {
        <g class.faded={is_faded(invention)}>
          <Idea
            game={game}
            invention={invention}
            copier={copier_by(game, invention, year)}
            is_chosen={@chosen == invention}
            on.choose={@chosen = if @chosen == invention { none } else { invention }}
          />
        </g>
      }
    </svg>
  </ChartFrame>
}

view Descent(game: Game, parent: Invention, child: Invention) {
  live tribute = legacy.tribute(game, parent, child)

  (x1, y1) = place(game, parent)
  (x2, y2) = place(game, child)

  <path
    class="descent"
    data-link="{parent.name} {child.name}"
    data-owner={game.registry.works[parent].owner.name}
    stroke-width={1.0 + F64(@tribute).sqrt() / 9.0}
    d="M {x1} {y1} C {(x1 + x2) / 2} {y1} {(x1 + x2) / 2} {y2} {x2} {y2}"
  />
}

view Idea(game: Game, invention: Invention, copier: Workshop?, is_chosen: Bool, on.choose) {
  live radius = 13.0 + min(F64(legacy.lifetime_takings(game, invention)).sqrt() / 11.0, 19.0)
  live lines = invention.label.cut_last(' ')

  (x, y) = place(game, invention)
  credit = copier.map(it => "Copied by {short_name(it)}")
  is_root = invention == :wire
  (words_x, name_y, credit_y) = if is_root {
    (-@radius - 8.0, -2.0, -18.0)
  } else {
    (0.0, @radius + 14.0, -@radius - 8.0)
  }

  <g
    class="idea"
    class.root={is_root}
    role="button"
    tabindex="0"
    aria-label="Trace {invention.label}"
    aria-description={credit}
    aria-pressed={is_chosen}
    data-owner={game.registry.works[invention].owner.name}
    transform="translate({x} {y})"
    on.click={on.choose()}
    on.keydown.enter={on.choose()}
    on.keydown.space.prevent={on.choose()}
  >
    <circle r={@radius}/>
    <g transform="scale(0.72) translate(-12 -12)"><Icon name={emblem(invention)}/></g>
    <text x={words_x} y={name_y}>{@lines.0}</text>
    <text x={words_x} y={name_y + 13.0}>{@lines.1 else ""}</text>
    if credit is some(label) {
      <g class="copier" data-owner={copier?.name}>
        <circle r={@radius + 3.5}/>
        <text
          x={words_x}
          y={credit_y}
          textLength={credit_width(game, invention, label)}
          lengthAdjust="spacingAndGlyphs"
        >
          {label}
        </text>
      </g>
    }
  </g>
}

fn lineage(game: Game, invention: Invention) -> Text {
  work = game.registry.works[invention]
  takings = legacy.lifetime_takings(game, invention)
  paid = game.registry.web.plan(invention).needs.sum(need => legacy.tribute(game, need, invention))
  descendants = game.registry.discoveries_up_to(closing_year)
    .count(other => legacy.descends_from(game, other, invention))
  copied: Text = match work.replica {
    some(replica) => {
      part = pounds(legacy.takings_of(game, replica.copier, invention))
      " {replica.copier.label} finished a copy in {replica.due}, and had {part} of those takings."
    }
    none => ""
  }

  "{work.owner.label} found {invention.label} in {work.found}. It took {pounds(takings)} from sales and patents, "
    + "paid {pounds(paid)} to earlier patents, and led to {descendants.with_noun("invention", "inventions")}.{copied}"
}
