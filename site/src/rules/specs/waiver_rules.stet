// What it means to let rivals use a patent free, for the claims in the other rules. None of this
// runs.
import ../books { Books, Payment }
import ../game { Game }
import ../inventions { Invention }
import ../registry { Registry }

// A workshop, and not the town, pays this to the player under the patent.
pub spec fn is_paid_to_you_under(patented: Invention, payment: Payment) -> Bool {
  payment.reason is :royalty(under, _) | :licence(under, _)
    and under == patented
    and payment.payer is :workshop(_)
    and payment.payee == :workshop(:you)
}

// It's the player's own part of a rival's fee or royalty, under a patent that has been waived.
pub spec fn is_let_off(registry: Registry, payment: Payment) -> Bool {
  payment.reason is :royalty(patented, _) | :licence(patented, _)
    and registry.waived_in(patented) is not none
    and is_paid_to_you_under(patented, payment)
}

pub spec fn times_paid_under(patented: Invention, books: Books) -> Int {
  books.payments.count(payment => is_paid_to_you_under(patented, payment))
}

// A waiver is for good, and no rival pays the player under that patent again.
pub spec fn honours_waivers(before: Game, after: Game) -> Bool {
  every it: Invention {
    if before.registry.waived_in(it) is some(year) {
      after.registry.waived_in(it) == year
        and times_paid_under(it, after.books) == times_paid_under(it, before.books)
    }
  }
}

pub spec fn has_same_waivers(before: Registry, after: Registry) -> Bool {
  every it: Invention { after.waived_in(it) == before.waived_in(it) }
}

// The patent is waived from this year. Its term and its holders stay, and so does all other work.
pub spec fn waives(before: Registry, after: Registry, patented: Invention, year: Int) -> Bool {
  identical(after.web, before.web)
    and before.patent(patented) is some(was)
    and after.patent(patented) is some(now)
    and (now.granted, now.expires, now.holders) == (was.granted, was.expires, was.holders)
    and now.waived == year
    and every other: Invention {
      other == patented or after.works.get(other) == before.works.get(other)
    }
}
