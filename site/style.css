@import "stet/look";

@palette { color: #2c5f45; gray: warm }

:root {
  --paper: #fbf3dc;
  --old-paper: #efe0ba;
  --ink: #2b2620;
  --pencil: #655e54;
  --green: #24503a;
  --red: #b5352b;
  --brass: #e0ae45;
  --font-sans: "Iowan Old Style", "Palatino Linotype", Georgia, "Liberation Serif", serif;
  --font-heading: var(--font-sans);
  --font-type: Rockwell, "Roboto Slab", "DejaVu Serif", Georgia, serif;
  --font-size: 1.0625rem;
}

body { background: var(--old-paper); color: var(--ink) }
button { touch-action: manipulation }
svg text { text-anchor: middle; user-select: none }

/* Each slot has a colour, which its holes and kerbstones share. They all carry its number too. */
.slot-0 { --slot: #c23a30 }
.slot-1 { --slot: #1f6fae }
.slot-2 { --slot: #966300 }
.slot-3 { --slot: #357d38 }
.slot-4 { --slot: #8348ad }
.slot-5 { --slot: #0c7f82 }
.slot-6 { --slot: #c2387e }
.slot-7 { --slot: #6d7412 }
.slot-8 { --slot: #4a4fb8 }
.slot-9 { --slot: #85502c }

/* A button in the page's header. */

.tool {
  display: flex;
  align-items: center;
  gap: 0.4rem;
  min-height: 2.25rem;
  padding: 0 0.5rem;
  border-radius: 6px;
}

.tool:hover { background: #fff2 }
main > header > button:focus-visible { outline: 2px solid var(--brass); outline-offset: 2px }

/* This leaves room for a tally of four figures beside the longest nameplate. */
@media (width < max(560px, 35em)) {
  .tool.has-tally { padding-inline: 0 }
}
