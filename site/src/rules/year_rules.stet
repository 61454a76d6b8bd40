// What a move must put into the books, for the claims in game.stet. None of this runs.
import ./books { Books, Payment, is_bill }
import ./game { Game }
import ./inventions { Invention }
import ./prospects
import ./royalty_rules { account_of, pays_royalties }
import ./workshops { Workshop }

// One year passes. The rivals' bills go into the books, and after them all that was due for that
// year, with each of its royalties. Nothing else does, and no earlier entry changes.
pub spec fn books_the_year(before: Game, after: Game) -> Bool {
  opaque

  entered = entered_since(before.books, after.books)
  bills = entered.filter(is_bill)
  after.year == before.year + 1
    and after.books.payments == before.books.payments + bills + before.payments_due()
    and pays_royalties(entered, before.registry, before.year)
}

pub spec fn pays_for_licences(
  before: Game,
  after: Game,
  workshop: Workshop,
  invention: Invention,
) -> Bool {
  entered = entered_since(before.books, after.books)
  every need: Invention {
    prospects.pays_for_licence(entered, before.registry, workshop, need, invention, before.year)
  }
}

pub spec fn adds_only_bills(before: Books, after: Books) -> Bool {
  entered = entered_since(before, after)
  after.payments == before.payments + entered and entered.all(is_bill)
}

pub spec fn entered_since(before: Books, after: Books) -> [Payment] {
  after.payments[min(before.payments.size, after.payments.size)..]
}

// The bills that come before a year's income are no part of it.
pub proof fn bills_then_income(bills: [Payment], due: [Payment]) {
  require bills.all(is_bill), not due.any(is_bill)
  claim (bills + due).filter(is_bill) == bills
  claim every device: Invention { account_of(device, bills + due) == account_of(device, due) }

  prove every device: Invention { account_of(device, bills).is_empty() }
}
