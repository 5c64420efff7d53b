aside {
  position: sticky;
  top: 1rem;
  flex: none;
  width: max(22rem, (100% - 2rem) / 3);
  max-height: calc(100dvh - 2rem);
  overflow-y: auto;
}
