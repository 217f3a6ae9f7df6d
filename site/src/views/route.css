.route {
  display: grid;
  grid-template-columns: repeat(auto-fill, minmax(6.25rem, 1fr));
  gap: .5rem;
  margin: 0;
  padding: 0;
}

li {
  display: flex;
  flex-direction: column;
  align-items: center;
  gap: .1rem;
  margin: 0;
  padding: .5rem .35rem .6rem;
  border-radius: .9rem;
  font-size: .8rem;
  line-height: 1.2;
  text-align: center;
}

small { font-size: .72rem; color: var(--muted-foreground) }

.stop { --thumbnail: 4.75rem; background: var(--dusk) }
.stand-in { --top: var(--stand-in); background: #1f3842 }
.original { color: var(--stand-in) }

.connecting {
  --thumbnail: 3.25rem;
  --top: currentColor;
  justify-content: center;
  background: none;
  color: var(--muted-foreground);
  font-size: .72rem;
}

.gap { justify-content: center; gap: .5rem; border: 1px dashed var(--sore); color: var(--sore) }

.strip { grid-template-columns: none; grid-auto-flow: column; grid-auto-columns: 7.5rem; min-height: 8.75rem; overflow-x: auto; scrollbar-width: thin }
.strip .stop { --thumbnail: 3.75rem; position: relative; justify-content: center }
.strip > .stop:first-child { box-shadow: inset 0 0 0 1px var(--lamp) }
.strip .connecting { background: #ffffff06 }
.decline { position: absolute; inset: .1rem .1rem auto auto; color: var(--muted-foreground) }
