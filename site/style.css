@import "stet/look";

@palette { color: #1f5f9e; gray: warm }

:root {
  --radius: 8px;
  --font-size: 15px;
  --background: var(--card);
  --paper: light-dark(#f4f1ea, #131211);
  --unsaved-height: 0rem;
}

/* The notice that saving has failed lies along the foot of the window, so all else makes room. */
:root:has(.unsaved) {
  --unsaved-height: 3.75rem; /* views/unsaved.stet has this in pixels, as bar_height. */
  scroll-padding-bottom: var(--unsaved-height);

  .toasts { --toasts-inset: auto 1rem calc(0.5rem + var(--unsaved-height)) auto }
  #notices { translate: 0 calc(-1 * var(--unsaved-height)) }
  dialog:has(.editor) { padding-bottom: calc(1rem + var(--unsaved-height)) }
  dialog:not(:has(.editor)) { bottom: var(--unsaved-height); max-height: calc(100dvh - 2rem - var(--unsaved-height)) }
}

html, body { background: var(--paper) }

/* A scroll bar that came and went would move buttons from under the pointer. */
html { overflow-y: scroll }
:is(aside, dialog):has(.editor) { scrollbar-gutter: stable }

/* Each source has one color, wherever it appears. */
.from-shelf { --ink: var(--success); --tint: var(--success-soft); --mark: var(--success-mark) }
.to-build { --ink: var(--primary-text); --tint: var(--selected); --mark: var(--chart-1) }
.to-buy { --ink: var(--warning); --tint: var(--warning-soft); --mark: light-dark(#e59a1f, #f2b544) }

.panel {
  min-width: 0;
  padding: 1rem 1.25rem;
  border: 1px solid var(--border);
  border-radius: 12px;
  background: var(--card);
}

.eyebrow {
  color: var(--muted-foreground);
  font-size: 0.72rem;
  font-weight: 600;
  letter-spacing: 0.06em;
  text-transform: uppercase;
}

@media (max-width: 40rem) {
  .panel { padding: 0.75rem }
}
