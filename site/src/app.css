main {
  display: flex;
  flex-direction: column;
  min-height: 100dvh;
  outline: none;
  background: var(--old-paper);
  color: var(--ink);
}

header {
  display: flex;
  flex-wrap: wrap;
  align-items: center;
  gap: 0.25rem 1rem;
  padding: 0.5rem 1.25rem;
  border-bottom: 4px double var(--brass);
  background: var(--green);
  color: var(--paper);
}

h1 {
  margin: 0 auto 0 0;
  color: inherit;
  font-size: clamp(1.25rem, 2.4vw, 1.8rem);
  font-style: italic;
}

.warning-bar {
  display: flex;
  align-items: center;
  justify-content: center;
  padding-left: 0.5rem;
  background: var(--red);
  color: white;
  font-size: 0.95rem;
}

.warning-bar p { margin: 0 }
.warning-bar button { min-height: 1.75rem; padding: 0 0.75rem; outline-color: white; color: inherit }

/* The street gets whatever height the bench leaves. */

.stage {
  position: relative;
  flex: 1;
  min-height: 256px;
  max-height: max(256px, 38vw);
  overflow: hidden;
}

.award {
  position: absolute;
  top: 3%;
  left: 2%;
  width: clamp(3.5rem, 7vw, 7.5rem);
  rotate: -9deg;
  filter: drop-shadow(2px 3px 2px #0006);
  pointer-events: none;
}

.petal {
  position: absolute;
  top: -20px;
  width: 14px;
  height: 11px;
  border-radius: 0 100%;
  background: color-mix(in srgb, var(--slot) 65%, white);
  pointer-events: none;
}

@media (prefers-reduced-motion: no-preference) {
  .award { animation: pin 0.5s cubic-bezier(0.3, 1.4, 0.5, 1) }
  .petal { animation: flutter 3s var(--delay) ease-in }
}

@keyframes pin { from { opacity: 0; scale: 3; rotate: 40deg } }
@keyframes flutter { to { translate: 90px 80vh; rotate: 1 1 1 900deg } }

.bench {
  display: grid;
  grid-template:
    "dial sheet sheet"
    "dial notice whistle"
    "dial keys whistle" / auto minmax(0, 1fr) auto;
  align-items: center;
  gap: 0.5rem 1rem;
  width: min(100%, 84rem);
  margin: 0 auto;
  padding: 1rem 1.25rem;
}

@media (width < max(860px, 53.75em)) {
  /* This is the narrow layout, which is explained in style.css. */
  header { gap: 0.25rem; padding: 0.4rem 0.5rem }
  h1 { width: 100%; text-align: center }

  .bench {
    grid-template: "notice notice" "sheet sheet" "keys keys" "dial whistle" / auto minmax(0, 1fr);
    gap: 0.5rem;
    max-width: 34rem;
    padding: 0.5rem 0.5rem 1rem;
  }
}

/* A phone that's held sideways is too short to show a slot below its holes. */
@media (max(560px, 35em) <= width < max(860px, 53.75em)) and (orientation: landscape) {
  /* This is the sideways layout, which is explained in style.css. */
  .bench {
    grid-template:
      "notice notice notice"
      "dial sheet sheet"
      "keys keys whistle" / auto minmax(0, 1fr) auto;
    max-width: none;
  }
}

/* An upright phone has a short bench, so that the street fits on the screen with it. */
@media (width < max(560px, 35em)) {
  /* This is the phone layout, which is explained in style.css. */
  header { gap: 2px 0.25rem; padding-block: 2px 4px }
  h1 { font-size: 1.1rem; line-height: 1.375rem }

  /* Any shorter, and a hole in the picture would be under 24 pixels wide to a finger. */
  .stage { min-height: 214px; max-height: none }

  .bench {
    position: relative;
    grid-template:
      "notice notice"
      "sheet sheet"
      "dial dial"
      "keys keys"
      "clear whistle" / min(4.5rem, 22.5vw) minmax(0, 1fr);
    gap: 4px 1rem;
    padding: 2px 6px 8px;
  }
}
