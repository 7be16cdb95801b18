@import "stet/look";

/* Layouts

   The page has four, which go by the window's width.

   wide      (width >= max(860px, 53.75em))
             The drum, the words and the whistle stand side by side.
   narrow    (width < max(860px, 53.75em))
             The bench is a column. The next two build on this one.
   sideways  (max(560px, 35em) <= width < max(860px, 53.75em)) and (orientation: landscape)
             The drum goes back beside the words, for a phone that's held sideways.
   phone     (width < max(560px, 35em))
             The drum is a strip and everything is smaller, for an upright phone.

   Each width is given twice, in pixels and in ems of 16 pixels. What's on the bench grows with the
   browser's text, so the widths at which it's rearranged grow too. They don't shrink with it, since
   a finger doesn't.

   app.css arranges the bench for each layout, and the other style sheets fit their own parts to it.
   A media query can't use a variable, so they repeat these queries, which have to change together.
   Change the list above, and test/layout_widths.sh names each line that's left behind. */

@palette { color: #2c5f45; gray: warm }

:root {
  --paper: #fbf3dc;
  --old-paper: #efe0ba;
  --ink: #2b2620;
  --pencil: #655e54;
  --green: #24503a;
  --red: #b5352b;
  --brass: #e0ae45;
  --font-sans: "Iowan Old Style", "Palatino Linotype", Georgia, "Liberation Serif", serif;
  --font-heading: var(--font-sans);
  --font-type: Rockwell, "Roboto Slab", "DejaVu Serif", Georgia, serif;
  --font-size: 1.0625rem;
}

body { background: var(--old-paper); color: var(--ink) }
button { touch-action: manipulation }
svg text { text-anchor: middle; user-select: none }

/* Each slot has a colour, which its holes and kerbstones share. They all carry its number too. */
.slot-0 { --slot: #c23a30 }
.slot-1 { --slot: #1f6fae }
.slot-2 { --slot: #966300 }
.slot-3 { --slot: #357d38 }
.slot-4 { --slot: #8348ad }
.slot-5 { --slot: #0c7f82 }
.slot-6 { --slot: #c2387e }
.slot-7 { --slot: #6d7412 }
.slot-8 { --slot: #4a4fb8 }
.slot-9 { --slot: #85502c }

/* A button in the page's header. */

.tool {
  display: flex;
  align-items: center;
  gap: 0.4rem;
  min-height: 2.25rem;
  padding: 0 0.5rem;
  border-radius: 6px;
}

.tool:hover { background: #fff2 }
main > header > button:focus-visible { outline: 2px solid var(--brass); outline-offset: 2px }

/* This leaves room for a tally of four figures beside the longest nameplate. */
@media (width < max(560px, 35em)) {
  /* This is the phone layout, which is explained above. */
  .tool.has-tally { padding-inline: 0 }
}
