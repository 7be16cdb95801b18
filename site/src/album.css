.tally {
  min-width: 1.5rem;
  padding: 0 0.35rem;
  border-radius: 1rem;
  background: var(--brass);
  color: var(--ink);
  text-align: center;
}

.packets {
  display: grid;
  grid-template-columns: repeat(auto-fill, minmax(8.2rem, 1fr));
  gap: 0.6rem;
}

figure {
  margin: 0;
  border: 7px solid var(--slot);
  outline: 3px dotted var(--paper);
  outline-offset: -5px;
  background: color-mix(in srgb, var(--slot) 10%, var(--paper));
}

figcaption {
  margin: 0;
  padding-bottom: 0.2rem;
  color: var(--ink);
  font: bold 1.15rem var(--font-type);
  letter-spacing: 0.1em;
  text-align: center;
}

nav { display: flex; align-items: center; justify-content: center; gap: 1rem }
