header {
  position: relative;
  display: flex;
  flex-wrap: wrap;
  align-items: center;
  gap: 0.4rem;
  width: min(100% - 1.5rem, 84rem);
  margin: 0.65rem auto 0;
}

h1 { flex: 1 0 19rem; margin: 0; font-size: clamp(1.5rem, 2.4vw, 1.9rem); font-style: italic }
button { border-radius: 2rem; background: #fffaeee0; color: var(--ink) }
button:hover { background: white }
