// A patent, who holds the rights to it, and how its income is split.
import ./workshops { Workshop }

pub const term_years = 14
pub const quarters = 4

// The rights are in four quarters, and `holders` has the owner of each. The first is the
// inventor's, and is never sold. `expires` is the first year in which nothing is paid.
pub type Patent {
  pub readonly granted: Int,
  pub readonly expires: Int,
  pub readonly holders: List<Workshop>,
  // The year from which the inventor has given up its own part of what rivals owe.
  pub readonly waived: Int? = none,
}
  claim @holders.size == quarters
  claim @expires == @granted + term_years

pub data Payout { holder: Workshop, pounds: Int }

pub fn Patent.new(inventor: Workshop, year: Int) -> Patent {
  claim result.granted == year and every holder in result.holders { holder == inventor }

  Patent { granted: year, expires: year + term_years, holders: List.filled(quarters, inventor) }
}

pub fn Patent.inventor(self) -> Workshop { @holders[0] }

pub fn Patent.is_in_force(self, year: Int) -> Bool { year < @expires }

pub fn Patent.waive(edit self, year: Int) { @waived = year }

pub fn Patent.quarters_of(self, workshop: Workshop) -> Int {
  @holders.count(holder => holder == workshop)
}

// It's less than a pound from the workshop's exact share, so it's nothing if that holds no quarter.
pub spec fn Patent.is_share(self, workshop: Workshop, owed: Int, pounds: Int) -> Bool {
  (pounds * 4 - owed * @holders.count(holder => holder == workshop)).abs() < 4
}

// The workshop's whole pounds of a sum. The running total starts with 0, ¼, ½ or ¾ of a pound, by
// turns from the year of the grant, and is rounded down before and after each workshop's share.
pub spec fn Patent.part_for(self, workshop: Workshop, owed: Int, year: Int) -> Int {
  before = owed * @holders.count(it => Int(it) < Int(workshop))
  rounded(before + owed * @quarters_of(workshop), year - @granted)
    - rounded(before, year - @granted)
}

// The whole pounds in a running total of quarter pounds, when a patent is this many years old.
spec fn rounded(total: Int, age: Int) -> Int { (age.floor_mod(4) + total) / 4 }

pub spec fn paid_to(payouts: [Payout], workshop: Workshop) -> Int {
  payouts.sum(payout => if payout.holder == workshop { payout.pounds } else { 0 })
}

// Splits what's owed under the patent in a year. Each holder's leftover fraction of a pound is
// carried on to the next. The fraction that's in hand at the start changes each year, so that the
// odd pound goes round. It's left over again at the end, and isn't paid.
pub fn Patent.split(self, owed: Int, year: Int) -> List<Payout> {
  require owed >= 0

  // Every pound is paid out until the stated year, and from then on nothing is.
  claim if year < @expires {
    result.sum(payout => payout.pounds) == owed
  } else {
    result.is_empty()
  }

  // Nobody is paid twice, and no payout is of nothing.
  claim every payout in result { payout.pounds > 0 }
  claim every later in 0..result.size {
    every earlier in 0..later { result[earlier].holder != result[later].holder }
  }

  // Each workshop gets its exact share to within a pound, so only holders are paid.
  claim every workshop: Workshop {
    if year < @expires { @is_share(workshop, owed, paid_to(result, workshop)) }
  }

  // The odd pounds go where that year's round puts them.
  claim every workshop: Workshop {
    if year < @expires { paid_to(result, workshop) == @part_for(workshop, owed, year) }
  }

  in_hand = (year - @granted).floor_mod(quarters)
  var payouts = List<Payout>(), carried = in_hand
  if not @is_in_force(year) { return payouts }
  for at, holder in Workshop.all {
    invariant 0 <= carried < quarters
    invariant payouts.sum(payout => payout.pounds) * quarters + carried
      == in_hand + owed * @holders.count(other => Int(other) < at)
    invariant every payout in payouts { Int(payout.holder) < at and payout.pounds > 0 }
    invariant every other: Workshop {
      if Int(other) < at {
        @is_share(other, owed, paid_to(payouts, other))
          and paid_to(payouts, other) == @part_for(other, owed, year)
      } else {
        paid_to(payouts, other) == 0
      }
    }

    proof next_holder(self, holder, owed)

    due = owed * @quarters_of(holder) + carried
    carried = due % quarters
    if due >= quarters { payouts.push(Payout { holder, pounds: due / quarters }) }
  }

  payouts
}

// Over any four years running, with the same sum and holders, each gets exactly its share.
pub proof fn evens_out(patent: Patent, holder: Workshop, owed: Int, from: Int) {
  require owed >= 0, patent.granted <= from, from + 3 < patent.expires
  claim paid_to(patent.split(owed, from), holder)
      + paid_to(patent.split(owed, from + 1), holder)
      + paid_to(patent.split(owed, from + 2), holder)
      + paid_to(patent.split(owed, from + 3), holder)
    == owed * patent.quarters_of(holder)

  spec age = from - patent.granted
  spec before = owed * patent.holders.count(it => Int(it) < Int(holder))
  spec share = owed * patent.quarters_of(holder)

  // Each year's part is the difference between two rounded running totals.
  prove every year in from..from + 4 {
    paid_to(patent.split(owed, year), holder)
      == rounded(before + share, year - patent.granted) - rounded(before, year - patent.granted)
  }

  // The running totals before and after the holder's share each come out exact.
  rounds_evenly(before, age)
  rounds_evenly(before + share, age)
}

// Four years running start with each of the four fractions once, so nothing is lost to rounding.
proof fn rounds_evenly(total: Int, age: Int) {
  require total >= 0
  claim rounded(total, age)
      + rounded(total, age + 1)
      + rounded(total, age + 2)
      + rounded(total, age + 3)
    == total
}

// Going on to the next workshop adds just its own quarters to those that have been paid.
proof fn next_holder(patent: Patent, holder: Workshop, owed: Int) {
  spec before = patent.holders.count(other => Int(other) < Int(holder))
  spec after = patent.holders.count(other => Int(other) < Int(holder) + 1)
  claim owed * after == owed * before + owed * patent.quarters_of(holder)
}

// The place of a quarter that this workshop could sell.
pub fn Patent.spare_quarter(self, seller: Workshop) -> Int? {
  claim (result is not none) == @can_spare(seller)
  claim if result is some(at) { 1 <= at < quarters and @holders[at] == seller }

  for at in reverse 1..quarters {
    if @holders[at] == seller { return at }
  }

  none
}

// The workshop holds a quarter besides the inventor's first.
pub spec fn Patent.can_spare(self, workshop: Workshop) -> Bool {
  @holders[1] == workshop or @holders[2] == workshop or @holders[3] == workshop
}

// Returns false if the seller has no quarter to spare.
pub fn Patent.hand_over(edit self, seller: Workshop, buyer: Workshop) -> Bool {
  claim @expires == old @expires and @holders[0] == old @holders[0]
  claim if result {
    moves_a_quarter(old self, self, seller, buyer)
  } else {
    identical(self, old self)
  }

  at = @spare_quarter(seller) else return false
  @holders[at] = buyer
  true
}

pub spec fn moves_a_quarter(
  before: Patent,
  after: Patent,
  seller: Workshop,
  buyer: Workshop,
) -> Bool {
  any at in 1..quarters {
    before.holders[at] == seller and after.holders == before.holders.with_item_at(at, buyer)
  }
}
