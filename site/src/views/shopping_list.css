ul { display: grid; gap: 0.3rem; margin: 0; padding: 0; list-style: none }

/* The line under each item fills up as its fruit comes aboard. */
li {
  --bar: var(--gold);
  display: flex;
  align-items: center;
  gap: 0.35rem;
  margin: 0;
  padding: 0.15rem 0 0.45rem;
  background: linear-gradient(90deg, var(--bar) var(--filled), var(--straw) 0) bottom / 100% 4px no-repeat;
  white-space: nowrap;
}

small { display: flex; align-items: center; gap: 0.1rem; margin-left: auto; color: var(--faded) }
.done { --bar: var(--yes-bar) }
.done small { color: var(--yes) }
