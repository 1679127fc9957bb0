p { margin: 0.25rem 0 0.5rem; color: var(--muted-foreground); }
.map { display: grid; gap: 3px; padding: 3px; overflow-x: auto; }

.row-of-trials {
  display: grid;
  grid-template-columns: 7.5rem repeat(31, minmax(1.6rem, 1fr));
  align-items: center;
  gap: 3px;
  min-height: 1.9rem;
}

.row-of-trials strong { color: var(--alarm); }
.row-of-trials[aria-busy="true"] .square { opacity: 0.6; }
.scale { min-height: 0; font-size: 0.75rem; color: var(--muted-foreground); }
.scale span + span { text-align: center; }

.square { position: relative; display: block; cursor: pointer; }
.square input { position: absolute; inset: 0; width: 100%; height: 100%; margin: 0; opacity: 0; cursor: inherit; }

i {
  display: grid;
  place-items: center;
  height: 1.9rem;
  border-radius: 4px;
  background: color-mix(in srgb, var(--tone) 24%, transparent);
  color: var(--tone);
  font-size: 0.8rem;
  font-style: normal;
  font-weight: 700;
}

/* Each ending has a sign too, for those who can't tell the colors apart. */
.shut-down i::before { content: "×"; }
.unsettled i::before { content: "~"; }
.sound i::before { content: "✓"; }
.key .wasteful i::before { content: "2"; }
.sound i { background: color-mix(in srgb, var(--tone) 75%, transparent); color: var(--background); }

.square:hover i { box-shadow: inset 0 0 0 1px var(--tone); }
input:checked + i { box-shadow: 0 0 0 2px white; }
input:focus-visible + i { outline: 2px solid var(--ring); outline-offset: 2px; }

.key { display: flex; flex-wrap: wrap; gap: 0.4rem 1.25rem; margin: 0.6rem 0 0; padding: 0; list-style: none; font-size: 0.82rem; }
.key li { display: flex; align-items: center; gap: 0.4rem; margin: 0; }
.key i { width: 1.3rem; height: 1.3rem; }
