.scene {
  position: relative;
  display: flex;
  flex-direction: column;
  min-height: clamp(18.5rem, 38vh, 24rem);
  overflow: clip;
}

header {
  position: relative;
  display: flex;
  flex-wrap: wrap;
  align-items: center;
  justify-content: space-between;
  gap: 0.4rem 1rem;
  width: min(100% - 2rem, 80rem);
  margin: 0.75rem auto 0;
}

h1 { margin: 0; font-size: clamp(1.3rem, 2.4vw, 1.9rem); font-style: italic }

.deck {
  display: grid;
  grid-template-columns: 16.5rem minmax(0, 1.45fr) minmax(0, 1fr);
  gap: 0.85rem;
  width: min(100% - 1.5rem, 84rem);
  margin-inline: auto;
  padding-bottom: 1rem;
}

@media (width < 70rem) {
  .deck { grid-template-columns: 16.5rem minmax(0, 1fr) }
}

@media (width < 44rem) {
  .deck { grid-template-columns: minmax(0, 1fr) }
}
