p { margin: 0.25rem 0 0.5rem; color: var(--muted-foreground); }
.map { display: grid; gap: 3px; padding: 3px; overflow-x: auto; }

.map-row {
  display: grid;
  grid-template-columns: 7.5rem repeat(31, minmax(1.6rem, 1fr));
  align-items: center;
  gap: 3px;
  min-height: 1.9rem;
}

.map-row strong { color: var(--alarm); }
.map-row[aria-busy="true"] .square { opacity: 0.6; }
.scale { min-height: 0; font-size: 0.75rem; color: var(--muted-foreground); }
.scale span + span { text-align: center; }

.square { position: relative; display: block; cursor: pointer; }
.square input { position: absolute; inset: 0; width: 100%; height: 100%; margin: 0; opacity: 0; cursor: inherit; }

.square:hover .sign { box-shadow: inset 0 0 0 1px var(--tone); }
input:checked + .sign { box-shadow: 0 0 0 2px white; }
input:focus-visible + .sign { outline: 2px solid var(--ring); outline-offset: 2px; }
