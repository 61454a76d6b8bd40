// The small picture that stands for each invention.
import icons
import ../rules/inventions { Invention }

pub table emblem(invention: Invention) -> icons.Drawing {
  :wire          => icons.rotate_cw
  :silk_wire     => icons.spool
  :galvanometer  => icons.compass
  :spur_wheel    => icons.cog
  :electromagnet => icons.magnet
  :carbon_spark  => icons.sparkle
  :cell          => icons.battery
  :telegraph     => icons.utility_pole
  :resistance    => icons.omega
  :engine        => icons.repeat
  :induction     => icons.torus
  :hot_wire      => icons.flame
  :plating       => icons.utensils
  :relay         => icons.audio_waveform
  :bridge        => icons.scale
  :clock         => icons.clock
  :magneto       => icons.refresh_cw
  :arc_lamp      => icons.sun
  :electrotype   => icons.newspaper
  :cable         => icons.cable
  :fields        => icons.orbit
  :motor         => icons.fan
  :dynamo        => icons.zap
  :lighthouse    => icons.tower_control
  :accumulator   => icons.battery_charging
  :telephone     => icons.phone
  :meter         => icons.gauge
  :lift          => icons.arrow_up_down
  :transformer   => icons.git_compare_arrows
  :filament      => icons.lightbulb
  :copper        => icons.flask_conical
  :exchange      => icons.network
  :wireless      => icons.radio_tower
  :tramway       => icons.tram_front
  :station       => icons.factory
  :town_lighting => icons.lamp_ceiling
  :aluminium     => icons.anvil
}
