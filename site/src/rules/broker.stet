// The broker, who arranges for a quarter of a patent to pass between the player and a rival.
import ./books { Payment }
import ./calendar { closing_year }
import ./game { Game }
import ./income
import ./inventions { Invention }
import ./patent
import ./workshops { Workshop }

// A rival values a quarter as if this year's royalties would last until the patent or the game
// ends. It bids less than that and asks more, so there's no profit in trading back and forth.
const bid_percent = 70
const ask_percent = 110

pub data Deal { seller: Workshop, buyer: Workshop, pounds: Int }

// The royalties that a patent's holders get this year.
pub fn royalties_due(game: Game, patented: Invention) -> List<Payment> {
  royalties_under(patented, game.payments_due())
}

fn royalties_under(patented: Invention, payments: [Payment]) -> List<Payment> {
  payments.filter(it => it.reason is :royalty(under, _) and under == patented)
}

pub fn yearly_royalties(game: Game, patented: Invention) -> Int {
  royalties_due(game, patented).sum(payment => payment.pounds)
}

// A quarter pays a rival in full even where the player has let rivals off, so that changes no
// price.
fn quarter_price(game: Game, patented: Invention, percent: Int) -> Int? {
  rights = try game.registry.patent(patented)
  years_left = min(rights.expires, closing_year) - game.year
  in_full = income.before_waivers(game.registry, game.premises, game.year)
  yearly = royalties_under(patented, in_full).sum(payment => payment.pounds)
  pounds = yearly * years_left * percent / (100 * patent.quarters)
  if pounds > 0 { pounds } else { none }
}

// The richest rival buys a quarter from the player, if it has the money.
pub fn bid(game: Game, patented: Invention) -> Deal? {
  claim if result is some(deal) {
    deal.seller == :you
      and deal.buyer != :you
      and can_spare(game, :you, patented)
      and 0 < deal.pounds <= game.cash(deal.buyer)
      and every rival: Workshop { rival == :you or game.cash(rival) <= game.cash(deal.buyer) }
  }

  rights = try game.registry.patent(patented)
  if rights.spare_quarter(:you) is none { return none }
  pounds = try quarter_price(game, patented, bid_percent)
  buyer = try workshops.rivals.max_by(rival => game.cash(rival))
  if game.cash(buyer) >= pounds { Deal { seller: :you, buyer, pounds } } else { none }
}

// The poorest rival with a quarter to spare offers it to the player.
pub fn offer(game: Game, patented: Invention) -> Deal? {
  claim if result is some(deal) {
    deal.buyer == :you
      and deal.seller != :you
      and can_spare(game, deal.seller, patented)
      and every rival: Workshop {
        if rival != :you and can_spare(game, rival, patented) {
          game.cash(deal.seller) <= game.cash(rival)
        }
      }
  }

  rights = try game.registry.patent(patented)
  sellers = workshops.rivals.filter(rival => rights.spare_quarter(rival) is not none)
  seller = try sellers.min_by(rival => game.cash(rival))
  Deal { seller, buyer: :you, pounds: try quarter_price(game, patented, ask_percent) }
}

// The patent is in force, and the workshop has a quarter of it to spare.
spec fn can_spare(game: Game, workshop: Workshop, patented: Invention) -> Bool {
  game.registry.patent(patented) is some(rights)
    and game.year < rights.expires
    and rights.can_spare(workshop)
}
