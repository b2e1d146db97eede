.scoreboard { display: flex; grid-area: scores; gap: 0.4rem; align-items: center; justify-content: center }
small { flex: none; width: 4.6rem; color: var(--faint); font-size: 0.75rem; line-height: 1.2; text-align: center }

.player {
  position: relative;
  display: flex;
  align-items: center;
  justify-content: space-between;
  width: 12rem;
  min-width: 0;
  margin-bottom: 0.4rem;
  padding: 0.3rem 0.8rem 0.55rem;
  border: 2px solid transparent;
  border-radius: 14px;
  background: #00000047;
  transition: background 0.3s, border-color 0.3s;
}

.player.blue { flex-direction: row-reverse }
.player.up { border-color: var(--side-light); background: var(--side-dark) }

.who { display: grid; gap: 0.25rem; line-height: 1.1 }
.blue .who { justify-items: end }

.hand { display: flex; gap: 3px }
.hand i { width: 11px; height: 11px; border-radius: 50%; background: var(--side-light) }
.hand .spent { background: #ffffff26 }

.wins {
  position: absolute;
  bottom: -0.5rem;
  left: 50%;
  translate: -50%;
  padding: 0 0.5rem;
  border-radius: 1rem;
  background: var(--gold);
  color: var(--ink);
  font: 700 0.7rem / 0.8rem var(--font-sans);
  white-space: nowrap;
}

.score {
  color: var(--side-light);
  font: 700 2.2rem / 1.1 var(--font-heading);
  animation: bump 0.25s ease-out;
}

@keyframes bump {
  from { scale: 1.35 }
}

@media (width < 30rem) {
  small { width: 3.2rem; font-size: 0.7rem }
  .player { padding-inline: 0.55rem }
  .score { font-size: 1.5rem }
}

@media (width < 24rem) {
  .scoreboard { gap: 0.25rem }
  small { width: 2.9rem }
  .player { padding-inline: 0.4rem }
  .who { font-size: 0.8rem }
  .hand i { width: 9px; height: 9px }
  .score { font-size: 1.25rem }
}

@media (height < 32rem) and (orientation: landscape) {
  .scoreboard { flex-direction: column; gap: 0.15rem }
  small, .player { width: 100% }
  .player { margin: 0; padding: 0.2rem 0.55rem }
  .wins { position: static; translate: none; padding-inline: 0.35rem }
  .score { font-size: 1.4rem }
}
