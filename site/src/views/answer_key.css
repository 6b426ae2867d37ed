.answer-key { display: flex; flex-wrap: wrap; gap: 0.6rem; width: 100%; text-align: start }
.answer-key > div { flex: auto; min-width: 0; padding: 0.7rem 0.8rem; border-radius: 0.75rem; background: var(--straw) }

ul, ol { display: grid; grid-template-columns: minmax(0, 1fr); gap: 0.4rem; margin: 0.5rem 0 0; padding: 0; list-style: none }
li { display: flex; align-items: center; margin: 0; white-space: nowrap }
b { flex: none; width: 4.4rem; font-weight: 400 }
.rate { display: inline-flex; flex: 0 1 4.1rem; justify-content: end; align-items: center; gap: 0.15em; width: 4.1rem; font-weight: 700 }
