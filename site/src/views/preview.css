.preview { position: relative; height: 17rem; margin: 0 }
figcaption { position: absolute; inset: auto 0 0; font-size: .85rem; color: var(--muted-foreground); text-align: center }

@media (max-width: 36rem) {
  .preview { height: 10.5rem }
}
