.board {
  display: block;
  width: 100%;
  border-radius: 6px;
  filter: drop-shadow(0 6px 10px rgb(60 40 10 / 0.18));
  user-select: none;
  -webkit-user-select: none;
  touch-action: manipulation;
}

.blocks { fill: var(--block); }
.frame { fill: none; stroke: var(--block); stroke-width: 5; pointer-events: none; }

.square { cursor: pointer; outline: none; }
.square:focus-visible rect { stroke-width: 3; }
.square rect { fill: var(--paper); stroke: var(--block); stroke-width: 1.2; transition: fill 0.12s; }
.related rect { fill: var(--related); }
.chosen rect { fill: var(--chosen); }
.cursor rect, .found rect { fill: var(--cursor); }

.solved .square rect { fill: var(--chosen); }

.label { font-size: 10px; font-weight: 700; fill: var(--ink); }
.digit, .maybe { font-family: var(--font-pencil); text-anchor: middle; fill: var(--pencil); }
.digit { font-size: 36px; animation: appear 0.15s ease-out; }
.maybe { font-size: 13px; }
.cross { stroke: var(--fault); stroke-width: 2.5; stroke-linecap: round; opacity: 0.8; }
.faulty .digit { fill: var(--fault); text-decoration: underline wavy; }

@keyframes appear {
  from { opacity: 0; translate: 0 -3px; }
}
