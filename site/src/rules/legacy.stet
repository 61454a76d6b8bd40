// The reckoning: what each idea earned, who profited from whom, and which honours the player won.
import ./books { Reason }
import ./game { Game }
import ./income
import ./inventions { Invention }
import ./workshops { Workshop }

// What one workshop has received thanks to another. No payment is in more than one of these.
pub data Profit {
  // The other paid this for licences and in royalties.
  royalties: Int = 0,
  // The makers of the other's inventions ordered this much.
  orders: Int = 0,
  // The town spent this on devices that were built directly on the other's ideas. A device with
  // two prerequisites owes half of its sales to each, so that no pound is counted twice. All the
  // takings from a copy are here too, orders included, and are owed to its inventor alone.
  sales: Int = 0,
  // The other paid this for quarters, or the town paid it on quarters of the other's patents.
  quarters: Int = 0,
}

pub fn Profit.total(self) -> Int { @royalties + @orders + @sales + @quarters }

pub fn profit(game: Game, gainer: Workshop, source: Workshop) -> Profit {
  works = game.registry.works
  var gained = Profit {}
  for payment in game.books.payments {
    if payment.payee != :workshop(gainer) { continue }
    match payment.reason {
      :royalty(_, _) | :licence(_, _) if payment.payer == :workshop(source) =>
        gained.royalties += payment.pounds
      :quarter(_) if payment.payer == :workshop(source) => gained.quarters += payment.pounds
      :royalty(patented, _)
        if payment.payer == :town and works[patented].owner == source and source != gainer =>
          gained.quarters += payment.pounds
      :sales(device) | :orders(device, _) if works[device].owner != gainer => if works[device].owner
          == source {
        gained.sales += payment.pounds
      }
      :orders(_, customer) if works[customer].owner == source => gained.orders += payment.pounds
      :sales(device) => {
        needs = game.registry.web.plan(device).needs
        borrowed = needs.count(need => works[need].owner == source)
        if borrowed > 0 { gained.sales += payment.pounds * borrowed / needs.size }
      }
      else => {}
    }
  }

  gained
}

fn total_paid(game: Game, is_wanted: fn(Reason) -> Bool) -> Int {
  game.books.payments.sum(payment => if is_wanted(payment.reason) { payment.pounds } else { 0 })
}

// All that an invention has brought its makers in sales, and its holders in licences and
// royalties.
pub fn lifetime_takings(game: Game, invention: Invention) -> Int {
  total_paid(game, reason => match reason {
    :sales(it) | :orders(it, _) | :royalty(it, _) | :licence(it, _) => it == invention
    else => false
  })
}

// The part of that which went to one maker, in sales and orders.
pub fn takings_of(game: Game, maker: Workshop, device: Invention) -> Int {
  game.books.payments.filter(it => it.reason.device() == device).sum(it => it.gain_for(maker))
}

// All that's been paid under one invention's patent for its use in another.
pub fn tribute(game: Game, parent: Invention, child: Invention) -> Int {
  total_paid(game, reason => reason == :royalty(parent, child) or reason == :licence(parent, child))
}

// Whether `earlier` is among an invention's prerequisites, or theirs, and so on.
pub fn descends_from(game: Game, invention: Invention, earlier: Invention) -> Bool {
  game.registry.web.plan(invention).needs
    .any(need => need == earlier or descends_from(game, need, earlier))
}

pub data Honours { is_richest: Bool, is_most_renowned: Bool, is_town_lit: Bool }

// A tie goes to the rival.
pub fn honours(game: Game) -> Honours {
  renown = income.renown(game.registry, :you)
  Honours {
    is_richest: workshops.rivals.all(rival => game.fortune(rival) < game.fortune(:you)),
    is_most_renowned: workshops.rivals.all(rival => income.renown(game.registry, rival) < renown),
    is_town_lit: game.registry.discovery(:town_lighting) is not none,
  }
}
