.batch { padding: 0.6rem 1rem; border-radius: 0.5rem; background: var(--warning-soft) }

.case {
  display: grid;
  grid-template-columns: repeat(auto-fit, minmax(min(22rem, 100%), 1fr));
  align-items: center;
  gap: 0.75rem 2rem;
  padding: 0.9rem 1rem;
  border: 1px solid var(--border);
  border-inline-start: 4px solid var(--ink);
  border-radius: 0.5rem;
  outline: none;
}

.case h2 { margin: 0; font: 700 0.85rem var(--font-sans); color: var(--ink) }
.case p { margin: 0.3rem 0 }
.sentence :global(.excerpt) { font-size: 1.15rem }
.settled { color: var(--success) }
.reword { margin-inline-start: 0.75rem }
