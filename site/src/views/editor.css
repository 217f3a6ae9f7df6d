.editor { display: grid; gap: .75rem; padding: 1.25rem; border-radius: 1.25rem; background: var(--dusk) }
p { margin: 0; font-size: .9rem }

.stretch { --thumbnail: 2.75rem; flex: 1; display: flex; align-items: center; min-width: 0 }
.words { flex: 1; display: grid; margin-left: .5rem; font-size: .9rem; line-height: 1.25 }
small { font-size: .8rem; color: var(--muted-foreground) }

@media (min-width: 56.01rem) {
  .editor { position: sticky; top: 1rem; max-height: calc(100dvh - 2rem); overflow-y: auto }
}
