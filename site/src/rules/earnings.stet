// The player's income for a year, sorted by the invention that brings it.
import ./books { Payment, Reason }
import ./calendar
import ./income
import ./inventions { Invention }
import ./prospects
import ./registry { Disclosure, Registry }
import ./workshops { Premises }

// `owed` is what's paid in royalties under the patents that the invention builds on.
pub data Earnings { sales: Int, orders: Int, royalties: Int, lectures: Int, owed: Int }

pub fn Earnings.total(self) -> Int { @sales + @orders + @royalties + @lectures - @owed }

// What the player pays to their own quarters is both owed by the device and among the royalties of
// the patent, as the Accounts show it.
pub fn earnings(
  registry: Registry,
  premises: Premises,
  invention: Invention,
  year: Int,
) -> Earnings {
  earnings_among(income.payments(registry, premises, year), registry, premises, invention)
}

// What one of the player's secrets would bring on these terms, as its question says. None stands
// for keeping it secret. What they'd pay to their own quarters comes straight back, so it isn't
// owed.
pub fn earnings_on_terms(
  registry: Registry,
  premises: Premises,
  secret: Invention,
  terms: Disclosure?,
  year: Int,
) -> Earnings {
  imagined = prospects.supposing(registry, :you, secret, terms, year)
  changing_hands = income.payments(imagined, premises, year).filter(it => it.payer != it.payee)
  earnings_among(changing_hands, imagined, premises, secret)
}

fn earnings_among(
  payments: [Payment],
  registry: Registry,
  premises: Premises,
  invention: Invention,
) -> Earnings {
  received = payments.filter(payment => payment.payee == :workshop(:you))
  paid = payments.filter(payment => payment.payer == :workshop(:you))
  is_yours = registry.discovery(invention)?.owner == :you
  Earnings {
    sales: sum_for(received, it => it == :sales(invention)),
    orders: sum_for(received, it => it is :orders(device, _) and device == invention),
    royalties: sum_for(received, it => it is :royalty(patented, _) and patented == invention),
    lectures: if is_yours {
      income.renown_from(registry, invention) * premises.lecture_fee
    } else {
      0
    },
    owed: sum_for(paid, it => it is :royalty(_, used_in) and used_in == invention),
  }
}

fn sum_for(payments: [Payment], is_wanted: fn(Reason) -> Bool) -> Int {
  payments.filter(payment => is_wanted(payment.reason)).sum(payment => payment.pounds)
}

pub table Source | label: Str {
  trade          | "Instrument trade"
  lectures       | "Lectures"
  products       | "Products"
  patents        | "Licences and royalties"
  quarters       | "Quarters sold"
}

fn source_of(reason: Reason) -> Source? {
  match reason {
    :trade => :trade
    :lectures => :lectures
    :sales(_) | :orders(_, _) => :products
    :royalty(_, _) | :licence(_, _) => :patents
    :quarter(_) => :quarters
    :savings | :experiment(_) | :premises => none
  }
}

// What the player received in each year of the game, from each source in the order of `Source.all`.
pub fn receipts_by_year(payments: [Payment]) -> List<List<Int>> {
  var years = List.filled(calendar.turns, List.filled(Source.all.size, 0))
  for payment in payments {
    if payment.payee == :workshop(:you) and source_of(payment.reason) is some(source) {
      years[payment.year - calendar.first_year][Int(source)] += payment.pounds
    }
  }

  years
}
