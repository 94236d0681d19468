.family { display: block; width: 100%; max-height: 8.25rem; overflow: visible; }

.stub { fill: var(--stub); stroke: var(--ink); stroke-width: 0.6; }
.serial { font: 700 13px var(--font-serial); text-anchor: middle; fill: var(--ink); }
.name { font-size: 9.5px; text-anchor: middle; fill: var(--foreground); }

.head, .held { transition: translate 0.2s, rotate 0.2s; transform-box: fill-box; transform-origin: center; }
.chosen .head { translate: 0 -2px; rotate: -5deg; }
.chosen .held { translate: 0 -4px; rotate: 4deg; }
.chosen .stub { fill: var(--cursor); }
.chosen .name { font-weight: 700; }

.cheering .figure { animation: jump 0.45s calc(var(--turn) * 70ms) 8 alternate ease-out; }

@keyframes jump {
  to { translate: 0 -9px; }
}

/* On a phone the names would be too small to read. */
@media (max-width: 30rem) {
  .family { margin-bottom: -0.5rem; }
  .name { fill: none; }
}

.bunting { display: block; width: 100%; height: 44px; }
.string { fill: none; stroke: #8b7b66; stroke-width: 1.5; }
.flag-0 { fill: #d9483b; }
.flag-1 { fill: #f2c14e; }
.flag-2 { fill: #3f8f7a; }
.flag-3 { fill: #ee9fae; }
.flag-4 { fill: #4f86c6; }
