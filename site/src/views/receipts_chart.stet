// A bar for each year so far, split by where the player's money came from.
import ../rules/calendar { first_year, turns }
import ../rules/earnings { Source, receipts_by_year }
import ../session
import ./words { pounds }

const left = 60
const bar_pitch = 18
const baseline = 150
const plot_height = 140

pub view ReceiptsChart() {
  live years = receipts_by_year(session.game.books.payments)
  live ceiling = round_ceiling(@years.map(year => year.sum()).max() else 0)

  <figure class="receipts">
    <figcaption>
      <h3>"Receipts so far"</h3>
      for source in Source.all {
        <span class="key" data-source={source.name}>
          "{source.label} {pounds(@years.sum(year => year[Int(source)]))}"
        </span>
      }
    </figcaption>
    <svg
      viewBox="0 0 {left + turns * bar_pitch + 8} {baseline + 22}"
      role="group"
      aria-label="Your receipts in each year"
    >
      for half in 0..=2 {
        y = baseline - half * plot_height / 2
        <path class="rule" d="M {left} {y} h {turns * bar_pitch}"/>
        <text class="amount" x={left - 8} y={y + 4}>{pounds(@ceiling * half / 2)}</text>
      }
      for turn, amounts in @years key turn {
        <Bar turn={turn} amounts={amounts} ceiling={@ceiling}/>
      }
    </svg>
  </figure>
}

view Bar(turn: Int, amounts: [Int], ceiling: Int) {
  live year = first_year + turn
  live x = left + turn * bar_pitch
  live scale = F64(plot_height) / F64(ceiling)
  live total = "{@year}: {pounds(amounts.sum())}"

  if amounts.sum() > 0 {
    <g data-year={@year} role="img" tabindex="0" aria-label={@total} data-tip={@total}>
      for at, source in Source.all key at {
        if amounts[at] == 0 { continue }
        <rect
          data-source={source.name}
          x={@x + 2}
          y={F64(baseline) - F64(amounts[..at + 1].sum()) * @scale}
          width={bar_pitch - 4}
          height={F64(amounts[at]) * @scale}
        />
      }
    </g>
  }
  if @year % 5 == 0 {
    <text class="year" x={@x + bar_pitch / 2} y={baseline + 17}>{@year}</text>
  }
}

// Rounds up to whole hundreds, or for a larger amount to whole thousands, and so on.
fn round_ceiling(amount: Int) -> Int {
  var step = 100
  while amount > step * 20 { step *= 10 }
  max(1, amount.ceil_div(step)) * step
}

expect [0, 200, 201, 2000, 2001, 10_891].map(round_ceiling) == [100, 200, 300, 2000, 3000, 11_000]
