.off-the-map { margin-top: 1rem }
ul { margin: 0.3rem 0 0; padding: 0; list-style: none }
li { margin: 0 }

a {
  display: flex;
  align-items: center;
  justify-content: space-between;
  min-height: 2.75rem;
  padding-inline: 0.75rem;
  border-top: 1px solid var(--line);
  color: var(--ink);
  font-weight: 700;
  text-decoration: none;
  outline-offset: -2px;
}

a:hover, a[aria-current] { background: var(--straw) }
