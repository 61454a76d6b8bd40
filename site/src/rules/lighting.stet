// How much of the town has electric light.
import ./inventions { Invention }
import ./registry { Registry }

// The percentage of the town's windows that an invention lights, whoever owns it.
pub table percent_lit_by(invention: Invention) -> Int {
  :carbon_spark                        => 1
  :hot_wire or :magneto or :lighthouse => 2
  :accumulator                         => 4
  :arc_lamp or :meter or :copper       => 5
  :dynamo or :transformer              => 8
  :station                             => 15
  :filament                            => 18
  :town_lighting                       => 25
  else                                 => 0
}

pub fn percent_lit(registry: Registry, year: Int) -> Int {
  registry.discoveries_up_to(year).sum(percent_lit_by)
}

expect Invention.all.sum(percent_lit_by) == 100
