.body-map { display: grid; grid-template-columns: minmax(0, 7.25rem) minmax(min-content, 1fr); align-items: center; gap: .5rem }
svg { --top: currentColor; --far: currentColor; color: #5c5385 }

.joint { fill: var(--foreground); stroke: transparent; stroke-width: 7; cursor: pointer; transition: fill .2s, stroke .2s }
.joint:hover { stroke: #fff3 }
.joint.marked { fill: var(--sore); stroke: #f0625a66 }

.joints { display: grid; grid-template-columns: repeat(2, minmax(max-content, 1fr)); gap: .4rem }

label {
  display: flex;
  align-items: center;
  gap: .4rem;
  width: auto;
  padding: .6rem .5rem;
  border: 1px solid transparent;
  border-radius: .7rem;
  background: var(--dusk);
  font-size: .875rem;
  white-space: nowrap;
  cursor: pointer;
}

label:has(:checked) { --ring: var(--sore); border-color: var(--sore); color: var(--sore) }
input { margin: 0 }
