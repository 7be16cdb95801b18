.notice {
  display: flex;
  grid-area: notice;
  align-items: center;
  justify-content: center;
  gap: 0.75rem;
  min-height: 2.75rem;
}

p { margin: 0; font-style: italic; line-height: 1.25; text-align: center; text-wrap: balance }

@media (width < max(560px, 35em)) {
  /* This is the phone layout, which is explained in style.css. */
  .notice { min-height: 2.5rem; font-size: 0.9rem }
}
