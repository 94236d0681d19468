.cameo { flex: none; width: var(--cameo, 2.2rem); height: var(--cameo, 2.2rem); }
.face { fill: var(--ink); }
.cheek { fill: #e8685a; opacity: 0.3; }
.line { fill: none; stroke: var(--ink); stroke-width: 1.3; stroke-linecap: round; }
.thin { stroke-width: 0.9; }
