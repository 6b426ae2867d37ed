footer { display: flex; gap: 0.4rem; margin-top: auto }
button { flex: 1 }
