// The player's laboratory and its five rivals.

pub table Workshop | label: Str        | savings: Int | trade: Int {
  you              | "You"             | 200          | 40
  quill            | "Quill Institute" | 260          | 130
  thorne           | "Thorne & Sons"   | 420          | 110
  bellamy          | "Bellamy & Co."   | 300          | 120
  voss             | "Madame Voss"     | 200          | 120
  okoro            | "Okoro Foundry"   | 360          | 140
}

pub const rivals: List<Workshop> = [:quill, :thorne, :bellamy, :voss, :okoro]
