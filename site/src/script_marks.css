.mark {
  position: absolute;
  top: -1.6rem;
  display: grid;
  place-items: center;
  width: 1.35rem;
  height: 1.35rem;
  min-height: 0;
  padding: 0;
  translate: -50%;
  border: 1px solid var(--card);
  border-radius: 50%;
  background: var(--primary);
  color: var(--background);
  font-size: 0.75rem;
  cursor: pointer;
}

.trouble { background: var(--bad); }
