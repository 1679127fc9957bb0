/* The squares share the width, so that all seven columns fit a phone. */
.trial-grid :global(table) { table-layout: fixed; width: 100%; min-width: 0; }
.trial-grid, .trial-grid :global(:is(tr, th, td)) { background: none; box-shadow: none; }

.trial-grid :global(:is(th, td)) {
  height: auto;
  padding: 2px;
  border: 0;
  overflow: visible;
  text-align: center;
  white-space: normal;
}

th { font-size: 0.8rem; vertical-align: bottom; }
.trial-grid :global(:is(th, td):first-child) { width: 8.5rem; text-align: left; }
.heading { display: inline-block; max-width: 4.5rem; }
.heading::first-letter { text-transform: uppercase; }

.trial {
  position: relative;
  display: block;
  width: 100%;
  height: 1.9rem;
  min-height: 0;
  padding: 0;
  border-radius: 4px;
  cursor: pointer;
}

.trial:not(:has(> *)) { background: var(--muted); }
.trial:hover { box-shadow: 0 0 0 1px white; }
.trial:focus-visible { outline: 2px solid var(--ring); outline-offset: 0; }

.better::after, .worse::after { position: absolute; right: 2px; font-size: 0.7rem; line-height: 1; color: white; }
.better::after { content: "▲"; top: 1px; }
.worse::after { content: "▼"; bottom: 1px; }
.worse { box-shadow: 0 0 0 1px var(--bad); }

@media (width < 720px) {
  .trial-grid :global(:is(th, td):first-child) { width: 4.6rem; font-size: 0.82rem; line-height: 1.1; }
  th + th .heading { height: 4.2rem; writing-mode: vertical-rl; rotate: 180deg; line-height: 1.15; text-align: left; }
  .better::after, .worse::after { right: 1px; font-size: 0.62rem; }
}
