.tag {
  padding: 0.15em 0.6em;
  border-radius: 1em;
  background: var(--tint);
  color: var(--ink);
  font-size: 0.76rem;
  font-weight: 600;
  white-space: nowrap;
}

.unneeded { --ink: var(--muted-foreground); font-weight: 400 }
.no-contents { --ink: var(--destructive); --tint: var(--destructive-soft) }
