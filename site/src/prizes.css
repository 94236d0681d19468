.congratulations { display: grid; justify-items: center; gap: 0.4rem; padding-block: 1rem 0.75rem; text-align: center; }
.congratulations h2 { margin: 0; font-size: 1.8rem; font-style: italic; color: var(--primary-text); }
.congratulations p { margin: 0 0 0.4rem; }

.prizes { display: grid; gap: 0.35rem; margin: 0; padding: 0; list-style: none; }

.prizes li {
  display: flex;
  align-items: center;
  gap: 0.5rem;
  margin: 0;
  line-height: 1.25;
  animation: fade-up 0.3s calc(var(--turn) * 180ms) backwards;
}

.serial {
  flex: 0 0 3.3rem;
  padding-block: 0.25rem;
  border-radius: 3px;
  font: 700 1rem var(--font-serial);
  text-align: center;
  color: var(--ink);
  background: var(--stub);
}

.confetti { position: fixed; inset: 0; z-index: 2; width: 100%; height: 100%; pointer-events: none; }

.confetti path {
  fill: var(--stub);
  stroke: rgb(0 0 0 / 0.35);
  stroke-width: 0.6;
  transform-box: fill-box;
  transform-origin: center;
  animation: fall 2.6s var(--delay) ease-in;
}

@keyframes fade-up {
  from { opacity: 0; translate: 0 6px; }
}

@keyframes fall {
  to { translate: 0 780px; rotate: var(--spin); }
}
