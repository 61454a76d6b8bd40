// The inventions that every game has. How they're linked and priced is up to the seed, in web.stet.

pub table Branch | label: Str {
  signals        | "Signals"
  science        | "Science"
  motion         | "Motion"
  power          | "Power"
  light          | "Light"
  chemistry      | "Chemistry"
}

// A theory has nothing to sell, a curiosity sells a little, and a device sells well. Their renown
// goes the other way.
pub type Kind = theory | curiosity | device

pub const last_era = 6

pub type Era = Int where 0 <= it <= last_era

// Each branch has one invention in each era after the first.
pub table Invention | label: Str           | era: Era | branch: Branch | kind: Kind {
  wire              | "Twitching wire"     | 0        | :motion        | :curiosity
  silk_wire         | "Silk-covered wire"  | 1        | :signals       | :device
  galvanometer      | "Needle gauge"       | 1        | :science       | :curiosity
  spur_wheel        | "Spur wheel"         | 1        | :motion        | :curiosity
  electromagnet     | "Iron magnet"        | 1        | :power         | :device
  carbon_spark      | "Carbon spark"       | 1        | :light         | :curiosity
  cell              | "Constant cell"      | 1        | :chemistry     | :device
  telegraph         | "Needle telegraph"   | 2        | :signals       | :device
  resistance        | "Law of resistance"  | 2        | :science       | :theory
  engine            | "Rocking engine"     | 2        | :motion        | :device
  induction         | "Induction ring"     | 2        | :power         | :theory
  hot_wire          | "Glowing wire"       | 2        | :light         | :curiosity
  plating           | "Silver plating"     | 2        | :chemistry     | :device
  relay             | "Relay sounder"      | 3        | :signals       | :device
  bridge            | "Resistance bridge"  | 3        | :science       | :curiosity
  clock             | "Electric clock"     | 3        | :motion        | :device
  magneto           | "Hand magneto"       | 3        | :power         | :device
  arc_lamp          | "Arc lamp"           | 3        | :light         | :device
  electrotype       | "Electrotype press"  | 3        | :chemistry     | :curiosity
  cable             | "Undersea cable"     | 4        | :signals       | :device
  fields            | "Field theory"       | 4        | :science       | :theory
  motor             | "Workshop motor"     | 4        | :motion        | :device
  dynamo            | "Steam dynamo"       | 4        | :power         | :device
  lighthouse        | "Harbour light"      | 4        | :light         | :curiosity
  accumulator       | "Storage battery"    | 4        | :chemistry     | :device
  telephone         | "Speaking telephone" | 5        | :signals       | :device
  meter             | "Supply meter"       | 5        | :science       | :curiosity
  lift              | "Electric lift"      | 5        | :motion        | :curiosity
  transformer       | "Line transformer"   | 5        | :power         | :device
  filament          | "Filament lamp"      | 5        | :light         | :device
  copper            | "Pure copper"        | 5        | :chemistry     | :device
  exchange          | "Telephone exchange" | 6        | :signals       | :device
  wireless          | "Wireless waves"     | 6        | :science       | :curiosity
  tramway           | "Electric tramway"   | 6        | :motion        | :device
  station           | "Power station"      | 6        | :power         | :device
  town_lighting     | "Town lighting"      | 6        | :light         | :device
  aluminium         | "Aluminium furnace"  | 6        | :chemistry     | :device
}

// The invention before this one in its own branch, which it always needs.
pub fn Invention.forerunner(self) -> Invention? {
  if @era == 1 { return :wire }
  Invention.all.first_where(other => other.branch == @branch and other.era == @era - 1)
}

// The ideas from other branches that an invention might need as well. The seed picks one.
pub table crossings(invention: Invention) -> List<Invention> {
  :telegraph     => [:galvanometer, :electromagnet]
  :resistance    => [:silk_wire, :cell]
  :engine        => [:electromagnet, :silk_wire]
  :induction     => [:galvanometer, :silk_wire, :spur_wheel]
  :hot_wire      => [:cell, :galvanometer]
  :plating       => [:carbon_spark, :galvanometer]
  :relay         => [:resistance, :engine]
  :bridge        => [:telegraph, :induction]
  :clock         => [:telegraph, :resistance]
  :magneto       => [:engine, :resistance]
  :arc_lamp      => [:induction, :engine, :plating]
  :electrotype   => [:resistance, :hot_wire]
  :cable         => [:bridge, :electrotype]
  :fields        => [:magneto, :relay]
  :motor         => [:magneto, :bridge]
  :dynamo        => [:clock, :bridge, :arc_lamp]
  :lighthouse    => [:magneto, :clock]
  :accumulator   => [:magneto, :bridge]
  :telephone     => [:fields, :motor]
  :meter         => [:motor, :accumulator]
  :lift          => [:dynamo, :cable]
  :transformer   => [:fields, :cable]
  :filament      => [:dynamo, :accumulator]
  :copper        => [:dynamo, :lighthouse]
  :exchange      => [:meter, :copper]
  :wireless      => [:telephone, :transformer]
  :tramway       => [:transformer, :copper]
  :station       => [:meter, :copper]
  :town_lighting => [:transformer, :meter]
  :aluminium     => [:transformer, :filament]
  else           => []
}

// The older devices that an invention's makers might have to buy. The seed picks one.
pub table supplies(invention: Invention) -> List<Invention> {
  :telegraph or :relay  => [:cell, :silk_wire, :electromagnet]
  :engine or :clock     => [:cell, :electromagnet]
  :plating or :arc_lamp => [:cell, :carbon_spark]
  :magneto              => [:silk_wire, :electromagnet, :spur_wheel]
  :cable                => [:galvanometer, :telegraph, :relay]
  :motor                => [:silk_wire, :magneto]
  :dynamo               => [:electromagnet, :engine]
  :lighthouse           => [:arc_lamp, :magneto]
  :accumulator          => [:plating, :electrotype]
  :telephone            => [:relay, :magneto]
  :meter                => [:clock, :bridge]
  :lift                 => [:motor]
  :filament             => [:hot_wire, :plating]
  :copper or :aluminium => [:dynamo]
  :exchange             => [:relay, :cable, :accumulator]
  :tramway              => [:motor, :accumulator]
  :station              => [:dynamo, :copper]
  :town_lighting        => [:filament, :arc_lamp]
  else                  => []
}
