h3 { margin: 0 0 0.4rem }
ul + h3 { margin-top: 0.85rem }
ul { margin: 0; padding: 0; font-size: 0.85rem; list-style: none }
li { margin: 0; overflow-wrap: anywhere }

.parents { display: flex; flex-wrap: wrap; gap: 0.35rem }
.parents li { padding: 0.15rem 0.6rem; border-radius: 1rem; background: var(--secondary) }

.shares li { display: flex; justify-content: space-between; gap: 0.75rem; padding-block: 0.15rem }
.shares b { flex: none; max-width: 60%; color: var(--ink, inherit); font-weight: 600 }
