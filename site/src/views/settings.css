.settings { display: grid; grid-template-columns: minmax(9.5rem, 1fr) 7.5rem; align-items: center; gap: 1.25rem }
label { gap: 0; font-size: .875rem; color: var(--muted-foreground) }
