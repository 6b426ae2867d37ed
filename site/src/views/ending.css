.ending { align-items: center; justify-content: center; min-height: 22rem; text-align: center }
h2 { font-size: 1.9rem; line-height: 1.15; outline: none }
p { max-width: 30rem; margin: 0 0 0.3rem; color: var(--faded); font-size: 1rem }
footer { display: flex; flex-wrap: wrap; justify-content: center; gap: 0.5rem; margin-top: 0.3rem }

.prize { font-size: 2.2rem; line-height: 0; animation: award 0.7s cubic-bezier(0.3, 1.9, 0.6, 1) }

@keyframes award {
  from { scale: 0.2; rotate: -20deg; opacity: 0 }
}
