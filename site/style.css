@import "stet/look";

@palette { color: #f2b872 }

/* The page is for the evening, so it's always dark. */
:root:has(.dark) {
  --night: #171528;
  --dusk: #2b2547;
  --lamp: #f2b872;
  --sore: #ff9a8f;
  --stand-in: #8fd8c4;

  --background: var(--night);
  --foreground: #f6eee3;
  --card: #221e39;
  --popover: #221e39;
  --muted: var(--dusk);
  --secondary: #352e56;
  --accent: #3d3563;
  --muted-foreground: #b3abc9;
  --border: #393258;
  --input: #968db8;
  --primary: var(--lamp);
  --primary-text: #f2b872;
  --ring: #f2b872;
  --primary-foreground: #261a0a;

  --radius: .75rem;
  --font-size: 1rem;
  --font-heading: "Iowan Old Style", "Palatino Linotype", Palatino, Georgia, serif;
}

h1, h2, h3 { font-family: var(--font-heading); font-weight: 500; margin: 0 }
h2 { font-size: 1.4rem }
h3 { font-size: 1.15rem }

/* The bottom of the screen belongs to the route, and the right to the words that lead her. */
.toasts { --toasts-inset: 3.5rem auto auto 1rem }

/* A notice has no button but its ×. See views/notices.stet. */
.toast button:empty, .toast kbd { display: none }
