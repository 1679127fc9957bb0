i {
  display: grid;
  place-items: center;
  height: 1.9rem;
  border-radius: 4px;
  background: color-mix(in srgb, var(--tone) 24%, transparent);
  color: var(--tone);
  font-size: 0.8rem;
  font-style: normal;
  font-weight: 700;
}

/* Each ending has a sign too, for those who can't tell the colors apart. */
.shut-down::before { content: "×"; }
.unsettled::before { content: "~"; }
.sound::before { content: "✓"; }
.sound { background: color-mix(in srgb, var(--tone) 75%, transparent); color: var(--background); }

.key { display: flex; flex-wrap: wrap; gap: 0.4rem 1.25rem; margin: 0.6rem 0 0; padding: 0; list-style: none; font-size: 0.82rem; }
.key li { display: flex; align-items: center; gap: 0.4rem; margin: 0; }
.key i { width: 1.3rem; height: 1.3rem; }
