h2 { font-size: 1.6rem }
p { margin: 0 }

fieldset { display: grid; grid-template-columns: 1fr 1fr; gap: .4rem; margin: 0; padding: 0; border: 0 }
legend { margin-bottom: .5rem; padding: 0 }

label {
  display: flex;
  align-items: center;
  gap: .5rem;
  width: auto;
  min-height: 3.5rem;
  padding: .5rem .75rem;
  border: 1px solid transparent;
  border-radius: .7rem;
  background: var(--accent);
  cursor: pointer;
}

label:has(:checked) { border-color: var(--lamp) }
button { min-height: 3rem }

/* On a phone on its side, seven places, the question about coming out and the buttons fit together. */
@media (max-height: 36rem) and (orientation: landscape) {
  .reroute { width: 40rem }
  fieldset { grid-template-columns: repeat(auto-fit, minmax(8rem, 1fr)) }
  label { min-height: 2.75rem; padding-block: 0; font-size: .875rem }
}
