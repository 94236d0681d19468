.help { width: min(36rem, 100% - 2rem); }
.help h2 { font-size: 1.5rem; outline: none; }
.help h3 { font-size: 1.1rem; }
