// The web of inventions, with a column for each era and a row for each branch.
import icons { Icon }
import ../rules/inventions { Branch, Invention }
import ../session
import ./chart_frame { ChartFrame }
import ./emblems { emblem }
import ./invention_card { show_card }
import ./standing { Mark, caption, mark, standing }

const card_width = 136
const card_height = 66
const column_pitch = 166
const row_pitch = 85
const margin = 12
const chart_width = 2 * margin + inventions.last_era * column_pitch + card_width
const chart_height = 2 * margin + (Branch.all.size - 1) * row_pitch + card_height

fn left(invention: Invention) -> Int { margin + invention.era * column_pitch }

// The wire belongs to every branch, so it sits halfway down.
fn top(invention: Invention) -> Int {
  if invention == :wire {
    (chart_height - card_height) / 2
  } else {
    margin + Int(invention.branch) * row_pitch
  }
}

// A curve from the right side of one card to the left side of a later one.
fn lead(from: Invention, to: Invention) -> Text {
  (x1, y1) = (left(from) + card_width, top(from) + card_height / 2)
  (x2, y2) = (left(to), top(to) + card_height / 2)
  middle = (x1 + x2) / 2
  "M {x1} {y1} C {middle} {y1} {middle} {y2} {x2} {y2}"
}

pub view WebChart() {
  live latest = session.game.registry.works.keys().max_by(it => it.era) else Invention.wire

  <ChartFrame
    label="Web of inventions"
    width={chart_width}
    height={chart_height}
    focus_x={left(@latest)}
  >
    <Chart/>
  </ChartFrame>
}

view Chart() {
  <svg class="web" data-chart viewBox="0 0 {chart_width} {chart_height}">
    for invention in Invention.all {
      for need in session.game.registry.web.plan(invention).needs {
        <Lead from={need} to={invention}/>
      }
    }
    for invention in Invention.all { <Node invention={invention}/> }
    <Orders/>
  </svg>
}

// A lead takes its source's colour once someone has built on it.
view Lead(from: Invention, to: Invention) {
  live is_used = session.game.registry.works.has(to)

  <path
    class="lead"
    class.used={@is_used}
    class.chosen={session.selected == from or session.selected == to}
    data-owner={if @is_used { session.game.registry.works[from].owner.name } else { none }}
    data-link="{from.name} {to.name}"
    d={lead(from, to)}
  />
}

// Marks the device that the selected invention buys, and the inventions that buy it.
view Orders() {
  live web = session.game.registry.web

  if @web.plan(session.selected).buys is some(device) { <Tag on={device} text="supplies it"/> }
  for customer in @web.customers(session.selected) { <Tag on={customer} text="buys it"/> }
}

view Tag(on: Invention, text: Str) {
  <g
    class="tag"
    data-invention={on.name}
    transform="translate({left(on) + card_width - 70} {top(on) - 9})"
  >
    <rect width="74" height="17" rx="8.5"/>
    <text x="37" y="12.5">{text}</text>
  </g>
}

view Node(invention: Invention) {
  live now = standing(session.game, invention)
  live work = session.game.registry.works.get(invention)
  live marked = mark(session.game, invention)
  live lines = invention.label.cut_last(' ')

  <g
    class="node"
    role="button"
    tabindex="0"
    aria-label={invention.label}
    aria-description={
      caption(session.game, invention) + if @marked is some(it) { " · {it.label()}" } else { "" }
    }
    aria-pressed={session.selected == invention}
    data-invention={invention.name}
    data-standing={@now.name}
    data-owner={@work?.owner.name}
    transform="translate({left(invention)} {top(invention)})"
    on.click={show_card(invention)}
    on.keydown.enter={show_card(invention)}
    on.keydown.space.prevent={show_card(invention)}
  >
    <rect class="plate" width={card_width} height={card_height} rx="7"/>
    <Icon name={emblem(invention)} x="8" y="11"/>
    <text class="name" x="39" y="20">{@lines.0}</text>
    <text class="name" x="39" y="36">{@lines.1 else ""}</text>
    if @now.icon() is some(icon) {
      <g transform="translate(9 47) scale(0.5)"><Icon name={icon}/></g>
    }
    <text class="caption" x={if @work is none { 10 } else { 25 }} y="57">
      {caption(session.game, invention)}
    </text>
    if @marked is some(it) { <Badge mark={it}/> }
  </g>
}

// It hangs from the foot of a card, and ends just above the tag of the card below.
view Badge(mark: Mark) {
  live width = 14 + 6 * mark.label().size

  <g
    class="mark"
    class.at-risk={mark is :at_risk}
    class.can-copy={mark is :can_copy}
    data-owner={if mark is :being_copied(copier) { copier.name } else { none }}
    transform="translate({card_width - @width - 4} {card_height - 5})"
  >
    <rect width={@width} height="15" rx="4"/>
    <text x={@width / 2} y="11.5">{mark.label()}</text>
  </g>
}
