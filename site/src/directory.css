.nameplate {
  display: flex;
  align-items: center;
  justify-content: space-between;
  gap: 0.5rem;
  padding: 0.4rem 0.8rem;
  border: 2px solid #fffdf5;
  border-radius: 7px;
  background: #fffdf5;
  box-shadow: inset 0 0 0 2px var(--ink), 0 1px 3px #0005;
  color: var(--ink);
  white-space: nowrap;
}

@media (width < max(860px, 53.75em)) {
  /* This is the narrow layout, which is explained in style.css. */
  #directory { gap: 0.3rem; margin-right: auto; padding-inline: 0.5rem }
}

.nameplate:hover, .nameplate[aria-current="true"] { background: #fbe6a6 }

b { font: bold 0.8rem var(--font-type); letter-spacing: 0.04em; text-transform: uppercase }
small { display: block; color: var(--red); font-size: 0.85rem }

.streets {
  display: grid;
  grid-template-columns: repeat(auto-fill, minmax(min(14.5rem, 100%), 1fr));
  gap: 0.6rem;
}

.streets .nameplate { min-height: 4.2rem }
.pin { flex: none; width: 2.1rem }
.terms { margin-top: 1rem; font-size: 0.95rem; font-style: italic; text-align: center }

@media (width < max(560px, 35em)) {
  /* This is the phone layout, which is explained in style.css. */
  #directory { max-width: 100%; min-height: 2.25rem; padding-block: 0 }

  /* With large text, a long name needs two lines. */
  #directory b, .streets .nameplate { white-space: normal }
}
