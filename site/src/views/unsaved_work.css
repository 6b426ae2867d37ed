/* This stays in sight, since on a phone a move is made far down the page. */
.unsaved-work { position: sticky; top: 0; z-index: 2 }
.unsaved-work > :global(.alert) { padding-block: 0.4rem; border-radius: 0; font-size: 0.85rem; line-height: 1.3; box-shadow: 0 2px 8px #03282d66 }

/* Whatever gets the focus is scrolled clear of it. */
:global(html):has(.unsaved-work > :global(.alert)) { scroll-padding-top: 4rem }
:global(html):has(.unsaved-work > :global(:nth-child(2))) { scroll-padding-top: 8rem }
:global(html):has(.unsaved-work > :global(:nth-child(3))) { scroll-padding-top: 12rem }
