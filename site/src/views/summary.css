.summary {
  display: grid;
  align-content: center;
  justify-items: center;
  gap: .75rem;
  min-height: 100dvh;
  padding: 2rem 1.25rem;
  background: radial-gradient(70% 60% at 50% 20%, #33275a, var(--night) 80%);
  text-align: center;
}

.moon { color: var(--lamp) }
.moon :global(svg) { width: 4rem; height: 4rem; stroke-width: 1.25 }
h1 { font-size: clamp(2rem, 5vw, 3.25rem) }
.totals { margin: 0; font-size: 1.15rem; color: var(--muted-foreground) }

ul { columns: 16rem; column-gap: 3rem; width: min(40rem, 100%); margin: 1rem 0; padding: 0 }
li { display: flex; justify-content: space-between; margin: 0; padding: .45rem 0; border-bottom: 1px solid var(--border); break-inside: avoid }
b { color: var(--lamp) }
button { min-width: 10rem; min-height: 3rem }
