.scene {
  position: relative;
  display: flex;
  flex-direction: column;
  overflow-x: clip;
}

.dawn { --sky-high: #a9d4ee; --sky-low: #ffe2bd }
.morning { --sky-high: #7cc8f0; --sky-low: #e2f6f4 }
.afternoon { --sky-high: #93c4e4; --sky-low: #ffe9a8; --daylight: sepia(0.18) }
.dusk { --sky-high: #d79bb8; --sky-low: #ffa860; --daylight: sepia(0.35) brightness(0.82) }
.night { --sky-high: #111c45; --sky-low: #3a4484; --daylight: sepia(0) brightness(0.48); color: var(--paper) }

.deck {
  position: relative;
  display: grid;
  grid-template-columns: 16.5rem minmax(0, 1.45fr) minmax(0, 1fr);
  gap: 0.85rem;
  width: min(100% - 1.5rem, 84rem);
  margin-inline: auto;
  padding-bottom: 1rem;
  outline: none;
}

@media (width < 70rem) {
  .deck { grid-template-columns: 16.5rem minmax(0, 1fr) }
}

@media (width < 44rem) {
  .deck { grid-template-columns: minmax(0, 1fr) }
}
