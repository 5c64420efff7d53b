aside {
  position: sticky;
  top: 1rem;
  flex: none;
  width: max(22rem, (100% - 2rem) / 3);

  /* With room for the page's bottom margin, the end of the lists never pushes it up. */
  max-height: calc(100dvh - 4rem - var(--unsaved-height));
  overflow-y: auto;
}
