.whistle {
  display: grid;
  grid-area: whistle;
  justify-items: center;
  justify-self: center;
  width: min(9rem, 100%);
}

svg { width: 5.4rem; overflow: visible }

span {
  width: 9rem;
  max-width: 34vw;
  padding: 0.5rem 0;
  border-radius: 2rem;
  background: var(--red);
  box-shadow: 0 3px 0 #771f18;
  color: white;
  font-weight: bold;
  text-align: center;
}

.whistle:active span { translate: 0 3px; box-shadow: none }

.brass { fill: var(--brass); stroke: #86601a; stroke-width: 2 }
.glint { stroke: #fff3c9; stroke-width: 4; stroke-linecap: round }
.lever { stroke: #3c3b40; stroke-width: 6; stroke-linecap: round; transform-origin: 42px 104px }
.chain { stroke: #3c3b40; stroke-width: 5; stroke-dasharray: 1 6; stroke-linecap: round }
.handle { fill: var(--red); stroke: #771f18; stroke-width: 2 }
.steam { fill: white; opacity: 0 }
.lever, .cord, .steam { transition: 0.2s }

.pulled .lever { rotate: 18deg }
.pulled .cord { translate: 5px 17px }
.pulled .steam { opacity: 1 }

@media (width < max(560px, 35em)) {
  /* This is the phone layout, which is explained in style.css. */
  .whistle { display: flex; align-items: end; gap: 0.5rem; width: 100% }
  svg { width: auto; height: 2.5rem }
  span { flex: 1; max-width: none; padding: 0; line-height: 2.125rem }
}
