// Who profited from whom: for one workshop, what it and each of the others got out of each other.
import ../rules/game { Game }
import ../rules/legacy { Profit }
import ../rules/workshops { Workshop }
import ../views/words { pounds, short_name }

data Exchange { key other: Workshop, given: Profit, gained: Profit }

pub view Profits(game: Game) {
  var subject = Workshop.you
  live exchanges = Workshop.all.filter(other => other != @subject).map(other => Exchange {
    other,
    given: legacy.profit(game, other, @subject),
    gained: legacy.profit(game, @subject, other),
  })

  live largest = @exchanges.map(it => max(it.given.total(), it.gained.total())).max() else 0
  live name = if @subject == :you { "you" } else { short_name(@subject) }

  <div class="segmented" role="group" aria-label="Workshop to follow">
    for workshop in Workshop.all {
      <button
        aria-label="Follow {short_name(workshop)}"
        aria-pressed={@subject == workshop}
        on.click={@subject = workshop}
      >
        {short_name(workshop)}
      </button>
    }
  </div>
  <div class="exchanges">
    <div class="exchange totals">
      <p class="given">
        "Others made "
        <strong>{pounds(@exchanges.sum(it => it.given.total()))}</strong>
        " from {@name}"
      </p>
      <span></span>
      <p class="gained">
        "{short_name(@subject)} made "
        <strong>{pounds(@exchanges.sum(it => it.gained.total()))}</strong>
        " from others"
      </p>
    </div>
    for exchange in @exchanges {
      <div class="exchange" data-other={exchange.other.name}>
        <div class="given" data-owner={exchange.other.name}>
          <Bar profit={exchange.given} largest={@largest}/>
        </div>
        <span class="other" data-owner={exchange.other.name}>{short_name(exchange.other)}</span>
        <div class="gained" data-owner={@subject.name}>
          <Bar profit={exchange.gained} largest={@largest}/>
        </div>
      </div>
    }
  </div>
  <p class="kinds">
    for kind in Kind.all { <span><i data-kind={kind.name}></i>{kind.label}</span> }
  </p>
}

table Kind  | label: Str {
  royalties | "Licences and royalties"
  orders    | "Orders that the other's inventions brought"
  sales     | "Sales of devices built on the other's ideas"
  quarters  | "Deals in quarters"
}

fn amount(profit: Profit, kind: Kind) -> Int {
  match kind {
    :royalties => profit.royalties
    :orders => profit.orders
    :sales => profit.sales
    :quarters => profit.quarters
  }
}

// The largest bar leaves this much of its row for the figure beside it.
const figure_percent = 20.0

view Bar(profit: Profit, largest: Int) {
  for kind in Kind.all {
    part = amount(profit, kind)
    if part == 0 { continue }
    label = "{kind.label}: {pounds(part)}"
    <i
      role="img"
      tabindex="0"
      aria-label={label}
      data-kind={kind.name}
      data-tip={label}
      style.width="{(100.0 - figure_percent) * F64(part) / F64(largest)}%"
    ></i>
  }
  <span class="sum">{pounds(profit.total())}</span>
}
