.desk { display: flex; grid-area: sheet; justify-content: center }

/* The desk spans the whistle's column too. Given room, this centres the sheet over the keys. */
@media (width >= max(860px, 53.75em)) {
  /* This is the wide layout, which is explained in style.css. */
  .desk::after { content: ""; flex: 1; max-width: 10rem }
}

/* The words are set like a line of text, so that the browser can share them between the rows. */
.sheet { margin: -1px -4px; padding: 0; list-style: none; text-align: center; text-wrap: balance }
li { display: inline-block; margin: 1px 4px; vertical-align: top }

.word {
  display: flex;
  gap: 2px;
  padding: 4px 5px;
  border-radius: 6px;
  background: var(--paper);
  box-shadow: 0 1px 3px #4a351a55;
}

.grown { background: #d8ecc4; box-shadow: 0 0 0 2px #3f7d52 }
.weedy { background: #d5c39a; outline: 2px dashed #5a4022 }

b {
  display: block;
  min-width: 1.1rem;
  height: 1.8rem;
  font: bold 1.2rem / 1.9rem var(--font-type);
  text-align: center;
}

.hole {
  position: relative;
  display: block;
  width: 1.7rem;
  border-radius: 4px;
  background: white;
  box-shadow: inset 0 0 0 1.5px var(--slot);
  color: var(--slot);
}

.hole small {
  display: block;
  color: inherit;
  font: bold 0.65rem / 0.95rem var(--font-type);
  text-align: center;
}

/* A lit hole has an arrow, as it does in the picture, so that it doesn't depend on colour. */
.mark {
  position: absolute;
  top: -9px;
  left: calc(50% - 10px);
  display: none;
  width: 20px;
  height: 13px;
  fill: var(--ink);
  stroke: white;
  pointer-events: none;
}

.hole.lit { background: var(--slot); color: white }
.hole.lit .mark { display: block }
.hole[aria-pressed="true"] { outline: 2px solid var(--ink); outline-offset: 1px }

/* A clue wraps to its word's width, so that reading one doesn't push the words about. */
.clue { contain: inline-size; font-size: 0.85rem; text-align: center }
.clue p { margin: 0.25rem 0 6px; line-height: 1.1 }
.clue button { padding: 0.15rem 0.6rem; font-size: inherit }

.drain {
  width: 1.2rem;
  height: 1.2rem;
  margin-top: 1rem;
  border: 3px solid #3c3b40;
  border-radius: 50%;
  background: repeating-linear-gradient(90deg, #3c3b40 0 2px, #aaa7a3 0 4px);
}

/* Three words fit in a row of an upright phone. */
@media (width < max(560px, 35em)) {
  /* This is the phone layout, which is explained in style.css. */
  .sheet, li { margin-block: 0 }
  .word { gap: 1px; padding: 3px }
  b { min-width: 0.95rem; height: 1.5rem; font-size: 1.05rem; line-height: 1.7rem }
  .hole { width: max(24px, 1.5rem) }
  .clue button { padding-block: 0; line-height: 1.5rem }
  .drain { width: 1rem; height: 1rem; margin-top: 0.9rem; border-width: 2px }
}
