.orders { display: grid; grid-template-columns: minmax(0, 1fr); gap: 0.75rem }

header { display: flex; align-items: center; gap: 0.75rem }
header p { flex: 1; font-size: 0.85rem }
p, h3 { margin: 0; overflow-wrap: anywhere }
h3 { font-size: 1.05rem }
ol { margin: 0; padding: 0 }

.order {
  display: flex;
  flex-wrap: wrap;
  align-items: start;
  gap: 0.5rem 1rem;
  margin: 0;
  padding-block: 0.75rem;
  border-top: 1px solid var(--border);
}

.about { display: grid; flex: 1 1 16rem; gap: 0.25rem; min-width: 0 }
.title { display: flex; flex-wrap: wrap; align-items: center; gap: 0.25rem 0.6rem }
