main { min-height: 100dvh; background: var(--old-paper); color: var(--ink); outline: none }

header {
  display: flex;
  flex-wrap: wrap;
  align-items: center;
  gap: 0.25rem 1rem;
  padding: 0.5rem 1.25rem;
  border-bottom: 4px double var(--brass);
  background: var(--green);
  color: var(--paper);
}

h1 { margin: 0 auto 0 0; color: inherit; font-size: clamp(1.25rem, 2.4vw, 1.8rem); font-style: italic }
