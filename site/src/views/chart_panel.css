.sheet-of-values { display: grid; gap: 0.6rem; padding: 0 }

.legend { display: flex; flex-wrap: wrap; justify-content: center; gap: 0 1rem; margin: 0; color: var(--faded); font-size: 0.8rem }
i { display: inline-block; width: 0.75em; height: 0.75em; margin-right: 0.35em; border-radius: 2px; background: var(--open-bar) }
i.yes { background: var(--yes-bar) }
i.truth { border-radius: 50%; background: var(--gold); outline: 1.5px solid var(--ink) }
i.faded { background: var(--faded-bar) }
i.no { background: var(--no-bar) }

.none-yet { margin: 0; color: var(--faded); font-size: 0.9rem }

.answers { display: flex; flex-wrap: wrap; gap: 0.3rem; max-height: 6.4rem; margin: 0; padding: 0; overflow-y: auto; list-style: none; font-size: 0.8rem }
li { display: flex; align-items: center; gap: 0.45rem; margin: 0; padding: 0.15rem 0.55rem; border-radius: 0.9rem; background: #fdeae0 }
li b { color: var(--no) }
li.agreed { background: #e0f2e4 }
li.agreed b { color: var(--yes) }

@media (width < 70rem) {
  .chart { grid-column: 1 / -1 }
}
