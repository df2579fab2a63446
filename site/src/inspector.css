.inspector {
  position: sticky;
  top: 1rem;
  display: grid;
  gap: 0.8rem;
  max-height: calc(100dvh - 2rem);
  padding: 1rem 1.25rem 1.25rem;
  overflow-y: auto;
  border: 1px solid var(--border);
  border-top: 4px solid var(--ink);
  border-radius: 0.75rem;
  background: var(--background);
  outline: none;
}

header { display: flex; align-items: start; justify-content: space-between; gap: 0.5rem }
h2 { margin: 0.1rem 0 0; font-size: 1.45rem; font-weight: 400; letter-spacing: 0; overflow-wrap: anywhere }
p { margin: 0 }
.verdict { font-size: 0.8rem; font-weight: 700; color: var(--ink) }
.result { font-weight: 700; color: var(--ink) }
.close { display: none }

/* On a narrow screen the panel rises over the list, and only once something is picked. */
@media (max-width: 71.99rem) {
  .inspector {
    position: fixed;
    inset: auto 0 0 auto;
    width: min(27rem, 100%);
    z-index: 10;
    max-height: 55dvh;
    border-radius: 0.75rem 0.75rem 0 0;
    box-shadow: 0 -0.5rem 2rem rgb(0 0 0 / 25%);
  }

  .inspector:not(.is-picked) { display: none }
  .close { display: inline-flex }
}
