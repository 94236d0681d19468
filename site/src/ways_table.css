.ways { max-height: 19rem; overflow: auto; --cameo: 1.9rem; }
table { width: 100%; margin: 0; }
th, td { padding: 0.2rem 0.25rem; text-align: center; }
thead { position: sticky; top: 0; background: var(--desk); }
th { font-size: 0.75rem; vertical-align: top; white-space: normal; }
th :global(svg) { display: block; margin-inline: auto; }
.serial { font: 700 1.05rem var(--font-serial); }
.action { width: 1%; padding: 0; }
mark { padding: 0; border-radius: 0; color: var(--ink); background: var(--cursor); }
