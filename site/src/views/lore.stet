// A line about each invention.
import ../rules/inventions { Invention }

pub table blurb(invention: Invention) -> Str {
  :wire          => "Dip it in mercury, touch it to a battery, and it circles a magnet all night. Nobody knows what it's good for."
  :silk_wire     => "A bonnet maker's machine winds silk round copper, so a coil can touch itself and not mind."
  :galvanometer  => "A compass needle inside a coil flinches at currents too faint to taste."
  :spur_wheel    => "A copper star spins with its points in mercury. It can't turn so much as a spit."
  :electromagnet => "A horseshoe of soft iron lifts an anvil, and drops it on command."
  :carbon_spark  => "Two sticks of charcoal, drawn apart, leave a flame that hurts to look at."
  :cell          => "Two liquids and a porous pot give a current that's still there after lunch."
  :telegraph     => "Five needles point at letters, and news outruns the train."
  :resistance    => "Current is force over resistance. The reviewers call it a web of naked fancies."
  :engine        => "Magnets tug a beam to and fro. It eats a fortune in zinc, but it does work."
  :induction     => "Break the current in one coil, and it appears in another that it never touched."
  :hot_wire      => "A thread of platinum glows cherry red, and can light a cigar."
  :plating       => "A whisper of silver on a brass spoon, and every clerk dines like a duke."
  :relay         => "A dying signal closes a switch, and a fresh one carries on to the next county."
  :bridge        => "Four wires in a diamond can find a fault ten miles away."
  :clock         => "One pendulum drives every dial in town, and at last they agree."
  :magneto       => "Turn the handle and out comes current, with no acid at all."
  :arc_lamp      => "Clockwork feeds the carbons as they burn, and the square has a second moon."
  :electrotype   => "Copper grows on a wax mould, so an engraving never wears out."
  :cable         => "Wrapped in gutta-percha and paid out over the stern, a wire reaches another country."
  :fields        => "Four equations say that the empty space round the wire was doing all the work."
  :motor         => "Every lathe gets an engine of its own, no bigger than a hat."
  :dynamo        => "A machine that feeds its own magnets, and turns coal into current by the ton."
  :lighthouse    => "An arc behind a ton of glass can be seen from twenty miles out."
  :accumulator   => "Lead plates drink current by day, and give it back at night."
  :telephone     => "An iron disc trembles here, and another one says your name a mile away."
  :meter         => "A little disc counts what each house has used. Now it can be sent a bill."
  :lift          => "The top floor becomes the best in the hotel."
  :transformer   => "The old induction ring, grown huge, sends power for miles down a thin wire."
  :filament      => "A charred thread in an empty globe burns for a thousand hours."
  :copper        => "Copper that's been through the bath carries twice the current."
  :exchange      => "With a board of plugs and a quick pair of hands, anyone can speak to anyone."
  :wireless      => "A spark jumps here, and a smaller one answers across the bay."
  :tramway       => "A car climbs the high street with no horse in front, and a dog chasing it."
  :station       => "Six dynamos under one roof, and mains under every pavement."
  :town_lighting => "The mayor throws a switch, and the lamplighter looks for other work."
  :aluminium     => "A metal once dearer than gold is poured out for saucepans."
}
