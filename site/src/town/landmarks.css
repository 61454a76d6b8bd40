[data-landmark] { animation: appear 1.2s; }
@keyframes appear { from { opacity: 0; } }

.stone { fill: #10162e; }
.shaft, .dial { fill: #26315a; transition: fill 1.2s; }
.lamp, .dial.lit { fill: #ffe9b0; }
.hands { fill: none; stroke: #10162e; stroke-width: 1.6; }
.iron { fill: none; stroke: #58628a; stroke-width: 1.4; }
.wire { fill: none; stroke: #58628a; stroke-width: 0.7; }
.hull { fill: #05070f; stroke: #38426a; }
.cone { fill: #e6efff; opacity: 0.12; }
.glint { opacity: 0.5; }

.pulse {
  fill: none;
  stroke: #aee3ff;
  stroke-width: 1.8;
  stroke-linecap: round;
  stroke-dasharray: 1 6 7 6 1 379;
  animation: signal 3s linear infinite;
}

.pulse.reply { stroke: #ffd98a; animation-direction: reverse; }
@keyframes signal { to { stroke-dashoffset: -400; } }

.beam { fill: #fff3cf; opacity: 0.16; animation: sweep 4s ease-in-out infinite alternate; }
@keyframes sweep { to { transform: scaleX(-1); } }

.lift { animation: ride 5s ease-in-out infinite alternate; }
@keyframes ride { to { transform: translateY(52px); } }

.tram { transform: translateX(500px); animation: travel 36s linear -12s infinite; }
@keyframes travel { from { transform: translateX(-70px); } to { transform: translateX(1450px); } }

.smoke { fill: #8790b0; opacity: 0; animation: drift 6s linear infinite; }

@keyframes drift {
  from { transform: scale(0.4); opacity: 0.45; }
  to { transform: translate(26px, -34px) scale(1.8); }
}

.wave {
  fill: none;
  stroke: #aee3ff;
  opacity: 0;
  transform-origin: 0 -58px;
  animation: ripple 6s ease-out infinite;
}

@keyframes ripple { from { transform: scale(0.05); opacity: 1; } }

.later { animation-delay: -3s; }

.fire { animation: flicker 1.3s infinite alternate; }
@keyframes flicker { to { opacity: 0.55; } }
