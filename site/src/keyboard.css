.keyboard { display: grid; grid-area: keys; gap: 6px }
.keyboard > div { display: flex; justify-content: center; gap: 4px }

button {
  display: grid;
  place-items: center;
  width: min(2.8rem, 10% - 4px);
  min-height: 2.3rem;
  border-radius: 4px;
  background: linear-gradient(#ecd2a0, #ddbb7f);
  box-shadow: 0 2px 0 #9c7840, inset 0 0 0 1px #b9935580;
  font: bold 1.1rem var(--font-type);
}

button:active { translate: 0 2px; box-shadow: none }
.eraser { width: min(4.4rem, 15%) }

@media (hover: hover) {
  button:hover { background: var(--paper) }
}

@media (width < max(560px, 35em)) {
  /* This is the phone layout, which is explained in style.css. */
  .keyboard { gap: 5px }
  button { min-height: 2.125rem }
}
