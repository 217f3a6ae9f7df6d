.home { max-width: 82rem; margin-inline: auto; padding: 1.25rem clamp(1rem, 3vw, 2.5rem) 6rem }
header { display: flex; flex-wrap: wrap; align-items: end; justify-content: space-between; gap: .5rem 2rem; margin-bottom: 1.5rem }
h1 { display: flex; align-items: center; gap: .5rem; font-size: 1.75rem; color: var(--lamp) }
footer { margin-top: 2rem; font-size: .85rem }

.library { display: grid; grid-template-columns: 25rem minmax(0, 1fr); align-items: start; gap: 2rem }

@media (max-width: 56rem) {
  .library { grid-template-columns: minmax(0, 1fr) }
}
