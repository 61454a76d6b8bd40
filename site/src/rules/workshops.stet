// The player's laboratory and its five rivals.
import ./calendar { Year, first_year }
import ./inventions { Branch }

// `trade` is what a workshop earns in the first year from ordinary instrument making.
pub table Workshop | label: Str        | savings: Int | trade: Int | specialty: Branch? {
  you              | "You"             | 600          | 140        | none
  quill            | "Quill Institute" | 200          | 80         | :science
  thorne           | "Thorne & Sons"   | 260          | 50         | :chemistry
  bellamy          | "Bellamy & Co."   | 180          | 70         | :signals
  voss             | "Madame Voss"     | 140          | 80         | :light
  okoro            | "Okoro Foundry"   | 220          | 70         | :power
}

// The rivals are established firms, whose other trade grows by this many pounds each year.
const trade_growth = 10

pub fn Workshop.trade_in(self, year: Int) -> Int {
  if self == :you { @trade } else { @trade + trade_growth * (year - first_year) }
}

pub const rivals: List<Workshop> = [:quill, :thorne, :bellamy, :voss, :okoro]

// The order in which the rivals pick their projects. A different one goes first each year.
pub fn turn_order(year: Year) -> List<Workshop> {
  claim every workshop: Workshop { result.has(workshop) == (workshop != :you) }
  claim every later in 0..result.size {
    every earlier in 0..later { result[earlier] != result[later] }
  }

  first = year % rivals.size
  rivals[first..] + rivals[..first]
}

// Each rival has one bench, and a lecture earns it this many pounds for each point of renown.
pub const rival_lecture_fee = 4

// The player's laboratory grows through these, in order.
pub table Premises | label: Str   | price: Int | benches: Int | lecture_fee: Int {
  garret           | "Garret"     | 0          | 1            | 5
  shop             | "Workshop"   | 250        | 2            | 6
  laboratory       | "Laboratory" | 1200       | 3            | 8
  institute        | "Institute"  | 5000       | 4            | 10
}

pub fn Premises.next(self) -> Premises? { Premises.all.get(Int(self) + 1) }
