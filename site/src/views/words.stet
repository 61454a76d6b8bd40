// How the page words sums, names and refusals.
import ../rules/game { Refusal }
import ../rules/inventions { Invention }
import ../rules/workshops { Workshop }

pub fn pounds(amount: Int) -> Text {
  if amount < 0 { "−£{(-amount).with_commas()}" } else { "£{amount.with_commas()}" }
}

pub fn years(count: Int) -> Text { count.with_noun("year", "years") }

// Joins names as in "A, B and C".
pub fn listed(names: [Text]) -> Text {
  last = names.last() else return ""
  if names.size == 1 { last } else { "{names[..names.size - 1].join(", ")} and {last}" }
}

pub table short_name(workshop: Workshop) -> Str {
  :you     => "You"
  :quill   => "Quill"
  :thorne  => "Thorne"
  :bellamy => "Bellamy"
  :voss    => "Voss"
  :okoro   => "Okoro"
}

// As in "your Iron magnet" or "Thorne's Iron magnet".
pub fn owned(owner: Workshop, invention: Invention) -> Text {
  if owner == :you { "your {invention.label}" } else { "{short_name(owner)}'s {invention.label}" }
}

pub fn is_copying(copier: Workshop) -> Text {
  if copier == :you { "You are copying" } else { "{short_name(copier)} is copying" }
}

pub table refusal(reason: Refusal) -> Str {
  :game_over    => "The fifty years are over."
  :taken        => "Someone has already taken this up."
  :no_access    => "You need access to everything that it builds on."
  :too_late     => "It couldn't be finished by 1871."
  :no_bench     => "You have no free bench."
  :too_poor     => "You can't afford it yet."
  :being_copied => "A copy of it has been begun, so it can never be patented."
  :not_possible => "That can't be done any more."
}

expect [0, 1250, -40].map(pounds) == ["£0", "£1,250", "−£40"]
expect listed(["A"]) == "A" and listed(["A", "B", "C"]) == "A, B and C"
