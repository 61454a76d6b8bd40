// The player's laboratory and its five rivals.
import ./inventions { Branch }

// `trade` is what a workshop earns each year from ordinary instrument making.
pub table Workshop | label: Str        | savings: Int | trade: Int | specialty: Branch? {
  you              | "You"             | 200          | 40         | none
  quill            | "Quill Institute" | 260          | 130        | :science
  thorne           | "Thorne & Sons"   | 420          | 110        | :chemistry
  bellamy          | "Bellamy & Co."   | 300          | 120        | :signals
  voss             | "Madame Voss"     | 200          | 120        | :light
  okoro            | "Okoro Foundry"   | 360          | 140        | :power
}

pub const rivals: List<Workshop> = [:quill, :thorne, :bellamy, :voss, :okoro]

// Each rival has one bench, and a lecture earns it this many pounds for each point of renown.
pub const rival_lecture_fee = 4

// The player's laboratory grows through these, in order.
pub table Premises | label: Str   | price: Int | benches: Int | lecture_fee: Int {
  garret           | "Garret"     | 0          | 1            | 4
  shop             | "Workshop"   | 300        | 2            | 5
  laboratory       | "Laboratory" | 1500       | 3            | 6
  institute        | "Institute"  | 5000       | 4            | 8
}

pub fn Premises.next(self) -> Premises? { Premises.all.get(Int(self) + 1) }
