.titled {
  width: 52rem;
  max-width: 94vw;
  padding-top: 0;
  border: 5px double var(--green);
  background: var(--paper);
  color: var(--ink);
}

/* The header stays in view, for its Close button. Whatever takes the focus stops short of it, by a
   scroll padding that has to be more than the header's height. */

.titled { scroll-padding-top: 4.5rem }

header {
  position: sticky;
  top: 0;
  z-index: 1;
  display: flex;
  flex-flow: row wrap;
  align-items: baseline;
  gap: 0 0.75rem;
  margin: 0 -0.5rem 0.5rem;
  padding: 1rem 0.5rem 0.5rem;
  border-bottom: 1px solid var(--old-paper);
  background: var(--paper);
}

h2 { flex: none; margin: 0; font-size: 1.5rem; font-style: italic }
p { flex: 1; margin: 0 }

@media (width < max(560px, 35em)) {
  /* This is the phone layout, which is explained in style.css. */
  .titled { scroll-padding-top: 7rem }
  h2 { flex: 1 }
  p { flex-basis: 100%; order: 1 }
}
