// The shapes of the town's houses, which the seed decides. They're given as SVG paths.
import random
import ../rules/inventions { Invention }
import ../rules/lighting

pub const width = 1440
pub const height = 300
pub const street = 258

// The windows that one invention lights.
pub data Circuit { key invention: Invention, windows: Text = "" }

pub data Terrace { walls: Text = "", circuits: List<Circuit> }

// A row of houses from `from` to `to`, each with `fewest_floors` or up to two more.
pub fn terrace(seed: Int, from: Int, to: Int, fewest_floors: Int) -> Terrace {
  var rng = random.stream(seed, fewest_floors)
  lights = Invention.all.filter(invention => lighting.percent_lit_by(invention) > 0)
  var row = Terrace { circuits: lights.map(invention => Circuit { invention }) }
  var x = from
  while x < to {
    house = House { x, bays: 3 + rng.below(3), floors: fewest_floors + rng.below(3) }
    row.add(house, edit rng)
    x += house.width() + rng.below(3) * 2
  }

  row
}

const bay_width = 10
const floor_height = 13

data House { x: Int, bays: Int, floors: Int }

fn House.width(self) -> Int { @bays * bay_width + 6 }

fn House.eaves(self) -> Int { street - @floors * floor_height - 8 }

fn Terrace.add(edit self, house: House, edit rng: random.Rng) {
  (x, eaves, span) = (house.x, house.eaves(), house.width())
  roof: Text = match rng.below(3) {
    0 => "l {span / 2} -17 l {span / 2} 17"
    1 => "l 6 -11 h {span - 12} l 6 11"
    else => "v -4 h {span} v 4"
  }

  @walls.add("M {x} {street} V {eaves} {roof} V {street} Z ")
  @walls.add("M {x + 4 + rng.below(span - 14)} {eaves} v -17 h 6 v 17 Z ")

  weights = @circuits.map(circuit => F64(lighting.percent_lit_by(circuit.invention)))
  for floor in 0..house.floors {
    for bay in 0..house.bays {
      // A few blank walls keep the street from looking like a grid.
      if rng.below(5) == 0 { continue }
      circuit = rng.weighted(weights) else panic("nothing lights the town")
      (left, top) = (x + 6 + bay * bay_width, eaves + 5 + floor * floor_height)
      @circuits[circuit].windows.add("M {left} {top} h 4 v 6 h -4 Z ")
    }
  }
}

pub fn stars(seed: Int) -> Text {
  var rng = random.new(seed), dots = ""
  for _ in 0..130 { dots.add("M {rng.below(width)} {rng.below(190)} h 0.1 ") }
  dots
}
