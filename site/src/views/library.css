section { margin-bottom: 1.75rem }
h2 { margin-bottom: .75rem }

.poses {
  display: grid;
  grid-template-columns: repeat(auto-fill, minmax(min(21rem, 100%), 1fr));
  gap: .75rem;
  margin: 0;
  padding: 0;
}

.pose {
  --thumbnail: 7rem;
  display: flex;
  align-items: center;
  gap: 1rem;
  margin: 0;
  padding: .75rem 1rem;
  border-radius: 1rem;
  background: var(--card);
}

.pose p { margin: .25rem 0 0; font-size: .85rem }
.loads { color: var(--lamp) }
.pose > div { flex: 1; align-self: start }
header { display: flex; align-items: center; justify-content: space-between; gap: .5rem }
[aria-pressed=true] { background: var(--lamp); color: var(--primary-foreground) }

.not-today {
  flex: none;
  display: grid;
  place-items: center;
  width: var(--thumbnail);
  aspect-ratio: 1;
  border: 1px dashed var(--border);
  border-radius: 50%;
  color: var(--sore);
  font-size: .75rem;
  line-height: 1;
  text-align: center;
}
