// Who holds a patent's four quarters, what each holder gets, and the deals that are on offer.
import ../rules/broker
import ../rules/inventions { Invention }
import ../rules/patent { Patent }
import ../rules/workshops { Workshop }
import ../session
import ./words { pounds, short_name }

pub view Rights(invention: Invention, patent: Patent) {
  live game = session.game
  live royalties = broker.royalties_due(@game, invention)

  <div class="rights">
    <p>
      if @game.is_time_up() {
        "The patent runs until {patent.expires}, but payments have ended."
      } else {
        "Royalties of {pounds(broker.yearly_royalties(@game, invention))} this year. They stop in {patent.expires}."
      }
    </p>
    <ul aria-label="Rights holders">
      for holder in Workshop.all {
        quarters = patent.quarters_of(holder)
        if quarters == 0 { continue }
        share = @royalties.filter(it => it.payee == :workshop(holder)).sum(it => it.pounds)
        <li data-owner={holder.name} style.flex-grow={quarters}>
          "{short_name(holder)} {fraction(quarters)} "
          if not @game.is_time_up() { <strong>{pounds(share)}</strong> }
        </li>
      }
    </ul>
    <div class="deals">
      if broker.bid(@game, invention) is some(deal) {
        <button id="sell" class="small" on.click={session.play(:sell_quarter(invention))}>
          "Sell ¼ to {short_name(deal.buyer)} for {pounds(deal.pounds)}"
        </button>
      }
      if broker.offer(@game, invention) is some(deal) {
        <button
          id="buy"
          class="small"
          disabled={@game.cash(:you) < deal.pounds}
          on.click={session.play(:buy_quarter(invention))}
        >
          "Buy ¼ from {short_name(deal.seller)} for {pounds(deal.pounds)}"
        </button>
      }
    </div>
  </div>
}

table fraction(quarters: Int) -> Str {
  1    => "¼"
  2    => "½"
  3    => "¾"
  else => "all"
}
