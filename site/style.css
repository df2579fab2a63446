@import "stet/look";

@palette { color: #1f6f68; gray: warm; buttons: ink }

:root {
  --font-prose: Charter, "Iowan Old Style", Georgia, "Liberation Serif", serif;
  --font-heading: var(--font-prose);
  --paper: #f7f3ea;
  --tape: #f6c431;
  --tape-ink: #241d05;
  --gutter: clamp(1rem, 3vw, 2.5rem);
}

html, body { background: var(--paper) }

/* Each tone has its own underline too, for those who can't tell the colors apart. */
.tone-converted { --ink: #11615a; --wash: #dff3ef; --line: none }
.tone-limit { --ink: #3a44a8; --wash: #e6e8fd; --line: underline solid }
.tone-kept { --ink: #514a40; --wash: #eeeae1; --line: underline dotted }
.tone-held { --ink: #7a4a00; --wash: #ffeab0; --line: underline dashed }

@media (prefers-color-scheme: dark) {
  :root { --paper: #171614 }
  .tone-converted { --ink: #7fd8cc; --wash: #173733 }
  .tone-limit { --ink: #b3bbff; --wash: #272b55 }
  .tone-kept { --ink: #d3ccc0; --wash: #38342e }
  .tone-held { --ink: #ffd579; --wash: #4a3608 }
}

/* The masthead is a length of tape measure. */
.masthead {
  display: flex;
  flex-wrap: wrap;
  align-items: center;
  gap: 0.5rem;
  padding: 0.7rem var(--gutter) 1.35rem;
  color: var(--tape-ink);
  background:
    linear-gradient(90deg, currentColor 1px, transparent 0) 0 100% / 80px 14px repeat-x,
    linear-gradient(90deg, currentColor 1px, transparent 0) 0 100% / 40px 10px repeat-x,
    linear-gradient(90deg, currentColor 1px, transparent 0) 0 100% / 8px 5px repeat-x,
    var(--tape);
}

.masthead .name {
  display: flex;
  align-items: center;
  gap: 0.5rem;
  margin-inline-end: auto;
  font: 700 1.25rem var(--font-heading);
}

.on-tape { border: 1px solid var(--tape-ink); color: #fff; background: var(--tape-ink) }
.on-tape:hover { background: #4a3d0e }
.on-tape.quiet { color: var(--tape-ink); background: none }
.on-tape.quiet:hover { background: rgb(255 255 255 / 35%) }
.on-tape:focus-visible { outline-color: var(--tape-ink) }

.desk {
  display: grid;
  grid-template-columns: minmax(0, 1fr);
  gap: 1rem;
  max-width: 90rem;
  margin-inline: auto;
  padding: 1.5rem var(--gutter) 4rem;
}

.welcome {
  display: grid;
  grid-template-columns: repeat(auto-fit, minmax(min(26rem, 100%), 1fr));
  align-items: center;
  gap: 1rem 3rem;
}

.welcome h1 { font-size: clamp(1.6rem, 3vw, 2.25rem); line-height: 1.15 }
.welcome hgroup p { max-width: 34rem; margin-top: 0.5rem; font-size: 1rem }

.summary { justify-content: space-between; row-gap: 0.9rem }
.choices select { width: auto; max-width: 100% }
.choices label { width: auto; white-space: nowrap }

.totals {
  display: flex;
  flex-wrap: wrap;
  gap: 0.4rem 1.25rem;
  margin: 0;
  padding: 0;
  list-style: none;
  color: var(--muted-foreground);
}

.totals strong { font-size: 1.1rem; font-variant-numeric: tabular-nums }
.progress progress { width: 12rem }

/* A description, with its marks. */
.prose {
  margin: 0;
  font: 1.0625rem / 1.9 var(--font-prose);
  white-space: pre-wrap;
  overflow-wrap: anywhere;
}

.cell + .cell { margin-top: 0.35rem }
.heading { display: block; margin: 0; font-size: 0.8rem; font-weight: 600; color: var(--muted-foreground); overflow-wrap: anywhere }

.mark {
  display: inline-block;
  max-width: 100%;
  line-height: 1.3;
  text-align: center;
}

.mark .shown { display: inline-block }

.shown {
  padding-inline: 0.25em;
  border-radius: 0.25em;
  color: var(--ink);
  background: var(--wash);
  text-decoration: var(--line);
  text-decoration-thickness: 1.5px;
  text-underline-offset: 0.2em;
}

button.mark { padding: 0; border-radius: 0.25em; font: inherit; line-height: 1.3; white-space: inherit }
button.mark:hover { background: none }
button.mark:hover .shown { box-shadow: 0 0 0 1px var(--ink) }
button.mark[aria-current="true"] .shown { box-shadow: 0 0 0 2px var(--ink) }

.excerpt { font-family: var(--font-prose); font-size: 1rem; overflow-wrap: anywhere }
.excerpt .shown { text-decoration: none }

/* A row that previews a choice in the sentence, and makes it when it's pressed. */
.options { display: grid; gap: 0.15rem }
.options h3 { margin-bottom: 0.15rem; font: 600 0.8rem var(--font-sans); letter-spacing: 0; color: var(--muted-foreground) }

.option {
  display: grid;
  grid-template-columns: var(--label-width, 5rem) minmax(0, 1fr);
  align-items: baseline;
  gap: 0.5rem;
  padding: 0.3rem 0.5rem;
  border: 1px solid transparent;
  border-radius: 0.4rem;
  text-align: start;
  white-space: normal;
}

.option:hover { background: var(--muted) }
.option[aria-pressed="true"] { border-color: var(--input); background: var(--muted) }
.answers { --label-width: 7rem; gap: 0.35rem }
.answers .option { padding-block: 0.45rem; border-color: var(--input) }
.corrections:empty { display: none }
.option .label { font-size: 0.8rem; font-weight: 600 }

.proofs { display: grid; grid-template-columns: minmax(0, 1fr); align-items: start; gap: 1rem }

@media (min-width: 72rem) {
  .proofs:has(aside) { grid-template-columns: minmax(0, 1fr) 25rem }
}

.mark del {
  display: block;
  padding-top: 0.2rem;
  font: 0.72rem / 1.25 var(--font-sans);
  color: var(--muted-foreground);
  text-decoration-color: color-mix(in srgb, currentColor 45%, transparent);
}

.sheet {
  display: grid;
  grid-template-columns: minmax(0, 1fr);
  gap: 0.75rem;
  padding: 1rem 1.25rem;
  border: 1px solid var(--border);
  border-radius: 0.75rem;
  background: var(--background);
}

.listings td { white-space: normal; vertical-align: middle }
.listings .product-cell { width: 9.5rem }
.listings .product-cell small { display: block }
.listings .status-cell { width: 8rem }
.status-and-edit { display: flex; align-items: center; justify-content: space-between; gap: 0.25rem }

.empty .row { justify-content: center; margin-top: 0.75rem }
.panel { display: grid; grid-template-columns: minmax(0, 1fr); gap: 0.75rem; padding: 0 }

dialog.roomy { width: min(46rem, 100vw - 2rem); max-width: none; background: var(--background) }
dialog.roomy form { max-width: none }
dialog.roomy textarea { min-height: 7rem; max-height: 12rem }
dialog.roomy .short textarea { min-height: 0 }

/* A row of many cells mustn't push the buttons out of sight. */
dialog.roomy footer {
  position: sticky;
  bottom: 0;
  background: var(--background);
  box-shadow: 0 0.75rem 0 1.25rem var(--background);
}

.paste-zone { display: grid; gap: 0.35rem }
.paste-options { align-items: end }
.paste-options label { flex: 1 1 12rem }
.preview { padding: 0.5rem 0.9rem; border-radius: 0.5rem; background: var(--paper) }
.ticks { display: flex; flex-flow: row wrap; gap: 0.4rem 1.25rem; max-width: none }
.ticks label { min-width: 0; overflow-wrap: anywhere }
.sheet-ticks { padding-top: 0.5rem }
.sheet-ticks :is(h2, p) { margin: 0 }
.sheets label { overflow-wrap: anywhere }
footer .remove { margin-inline-end: auto }
dialog.export { width: min(34rem, 100vw - 2rem); max-width: none }
dialog.export .upload small { flex: 1 1 14rem }
dialog.export footer p { flex: 1; margin: 0; font-weight: 600 }

.trial { display: grid; gap: 0.15rem }
.trial label { max-width: none }
.trial input { width: 100%; max-width: none; font: 1.0625rem var(--font-prose); background: var(--background) }
.trial .prose { min-height: 3.1rem; padding-inline: 0.7rem }

@media (max-width: 40rem) {
  .masthead .name { font-size: 1.05rem }
  .sheet { padding: 0.75rem }
  .sheet [role=tablist] { gap: 0.25rem; justify-content: space-between }
  .totals { display: grid; grid-template-columns: auto auto; font-size: 0.8rem }
  .choices { width: 100% }
  .choices select { flex: 1 1 6rem; width: 0 }
  .choices .segmented { flex: none }

  /* Each row is a card here, and its description gets the whole width. */
  .listings td { flex: 1 1 100% }
  .listings td::before { display: none }
  .listings :is(.product-cell, .status-cell) { width: auto }
}
