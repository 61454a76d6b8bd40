.apparatus { display: block; width: 100%; }
path { stroke-linecap: round; stroke-linejoin: round; }

.wood { fill: #4a2f1c; stroke: #7a5130; }
.brass { fill: none; stroke: #c9a040; stroke-width: 6; }
.hook { fill: #e8c468; }
.copper { fill: #c8733f; }
.zinc { fill: #8d97ad; }
.lead { fill: none; stroke: #c8733f; stroke-width: 2.5; }
.glass { fill: #bcd4ff0d; stroke: #bcd4ff77; stroke-width: 2; }
.mercury { fill: #69738c; }
.surface { fill: #b4bdd1; }
.ripple { fill: none; stroke: #eef2fb; stroke-width: 1.5; }
.magnet { fill: #a33d2e; }
.pole { fill: #d9695a; }
.wire { stroke: #ffb37a; stroke-width: 3; }
.spark { fill: #fff; filter: drop-shadow(0 0 6px #7fd0ff); }

.current {
  fill: none;
  stroke: #e4f5ff;
  stroke-width: 3;
  stroke-dasharray: 0.1 29.9;
  animation: flow 0.9s linear infinite;
}

@keyframes flow { to { stroke-dashoffset: -30; } }

/* A swing from side to side, and a stretch a quarter of a turn behind it, make a circle. */
.swing { transform: skewX(-13deg); animation: swing 1s ease-in-out infinite alternate; }
.reach { animation: reach 1s ease-in-out -0.5s infinite alternate; }
.in-front { animation: hide 2s step-end infinite; }
@keyframes swing { to { transform: skewX(13deg); } }
@keyframes reach { from { transform: scaleY(0.95); } to { transform: scaleY(1.05); } }
@keyframes hide { from { opacity: 0; } 50% { opacity: 1; } }
