main { min-height: 100dvh; background: var(--old-paper); color: var(--ink); outline: none }

header {
  display: flex;
  flex-wrap: wrap;
  align-items: center;
  gap: 0.25rem 1rem;
  padding: 0.5rem 1.25rem;
  border-bottom: 4px double var(--brass);
  background: var(--green);
  color: var(--paper);
}

h1 { margin: 0 auto 0 0; color: inherit; font-size: clamp(1.25rem, 2.4vw, 1.8rem); font-style: italic }

.bench {
  display: grid;
  grid-template:
    "dial sheet whistle"
    "dial notice whistle"
    "dial keys whistle" / auto minmax(0, 1fr) auto;
  align-items: center;
  gap: 0.5rem 1rem;
  max-width: 86rem;
  margin: auto;
  padding: 1rem 1.25rem;
}

@media (width < 760px) {
  .bench {
    grid-template: "notice notice" "sheet sheet" "keys keys" "dial whistle" / auto minmax(0, 1fr);
    gap: 0.75rem 0.5rem;
    padding: 0.5rem 0.5rem 1rem;
  }
}
