#lanes { margin-top: 1.25rem; padding-top: 0.75rem; border-top: 4px double var(--green) }
h3 { margin: 0 0 0.6rem; outline: none; font-size: 1.5rem; font-style: italic }
h4 { margin: 1rem 0 0.5rem; font-size: 1.1rem }
small { color: var(--red); font-size: 0.85rem; font-weight: normal }

.grades, .unfinished {
  display: grid;
  grid-template-columns: repeat(auto-fill, minmax(min(14.5rem, 100%), 1fr));
  gap: 0.6rem;
}

.grade {
  display: grid;
  grid-template-columns: minmax(0, 1fr) auto;
  align-content: start;
  align-items: baseline;
  gap: 0.5rem;
  padding: 0.6rem;
  border-radius: 7px;
  background: var(--old-paper);
}

.grade > * { grid-column: 1 / -1; margin: 0 }
.grade > h4, .grade > .won { grid-column: auto }
.grade p { font-size: 0.9rem }
[role="alert"] { color: var(--red) }

form { display: flex; flex-direction: row; gap: 0.4rem }
input { flex: 1; width: 0; min-width: 0 }

/* The pointed end is a background, since a clipped button would lose its focus ring. */
.fingerpost {
  --paint: var(--green);
  min-height: 2.5rem;
  padding: 0 1.25rem 0 0.8rem;
  border-radius: 4px;
  background:
    linear-gradient(to top right, var(--paint) 49%, transparent 51%) right top / 1rem 50% no-repeat,
    linear-gradient(to bottom right, var(--paint) 49%, transparent 51%) right bottom / 1rem 50% no-repeat,
    linear-gradient(var(--paint) 0 0) left / calc(100% - 1rem + 1px) no-repeat;
  color: var(--paper);
  font: bold 0.8rem var(--font-type);
  letter-spacing: 0.04em;
  text-align: left;
  text-transform: uppercase;
}

.fingerpost:hover, .fingerpost[aria-current="true"] { --paint: var(--brass); color: var(--ink) }
