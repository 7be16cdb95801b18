.dial {
  --size: min(16rem, 58vw);
  --socket: calc(var(--size) * min(0.2, 1.65 / var(--slots)));
  position: relative;
  grid-area: dial;
  width: var(--size);
  height: var(--size);
  border-radius: 50%;
  background: radial-gradient(closest-side, #1b3b2b 0 45%, var(--brass) 45.5% 46.5%, var(--green) 47% 92%, var(--brass) 92.5% 94%, #3c3b40 94.5%);
  box-shadow: 0 5px 12px #4a351a66;
}

.spoke { position: absolute; inset: 50%; rotate: calc(var(--angle) + var(--turn)) }

.spoke::before {
  content: "";
  position: absolute;
  left: -4px;
  width: 8px;
  height: calc(var(--size) * 0.3);
  background: var(--red);
}

.spoke button {
  position: absolute;
  top: calc(var(--size) * 0.345);
  display: grid;
  place-items: center;
  width: var(--socket);
  height: var(--socket);
  min-height: 0;
  border: 3px solid var(--slot);
  border-radius: 50%;
  background: var(--paper);
  font: bold calc(var(--socket) * 0.55) / 1 var(--font-type);
  translate: -50% -50%;
  rotate: calc(-1 * (var(--angle) + var(--turn)));
  transition: box-shadow 0.15s;
}

.spoke button.lit { background: var(--slot); color: white }
.spoke button[aria-pressed="true"] { box-shadow: 0 0 0 3px var(--paper), 0 0 14px 5px #ffe9a8aa }

small {
  position: absolute;
  top: -8px;
  left: -8px;
  min-width: 19px;
  border-radius: 10px;
  background: var(--slot);
  box-shadow: 0 0 0 1px var(--paper);
  color: white;
  font: bold 11px / 19px var(--font-type);
  text-align: center;
}

.hub {
  position: absolute;
  inset: 38%;
  display: grid;
  place-items: center;
  border-radius: 50%;
  background: radial-gradient(circle at 35% 30%, #fbe6a6, var(--brass) 60%, #b07f22);
  font-size: 0.85rem;
  font-style: italic;
}

/* On an upright phone the drum is unrolled into a strip. Clear goes in the bench's corner, where a
   finger that misses a slot won't hit it. */
@media (width < max(560px, 35em)) {
  /* This is the phone layout, which is explained in style.css. */
  .dial {
    position: static;
    display: flex;
    justify-content: center;
    gap: 4px;
    width: auto;
    height: auto;
    padding: 4px;
    border-radius: 8px;
    background: var(--green);
    box-shadow: none;
  }

  .spoke { position: static; flex: 0 1 3rem; min-width: 0; rotate: none }
  .spoke::before { content: none }

  .spoke button {
    position: static;
    grid-template: 1fr auto / 100%;
    gap: 0;
    width: 100%;
    height: 2.25rem;
    border-width: 2px 2px 0;
    border-radius: 5px;
    font-size: min(1.1rem, 5.5vw);
    translate: none;
    rotate: none;
  }

  .spoke button[aria-pressed="true"] { box-shadow: 0 0 0 2px var(--paper) }
  small { position: static; width: 100%; border-radius: 0; box-shadow: none; line-height: 13px }
  .hub { inset: 6px 0 0; grid-area: clear; border-radius: 2rem; font-size: 1rem }
}
