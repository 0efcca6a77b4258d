.lookup { display: flex; flex-flow: row wrap; align-items: end; gap: 0.3rem 0.6rem }
label { width: 7rem }
select, input, button { border: 1px solid var(--ink); background-color: white }
button { align-self: end }
p { margin: 0 0 0.4rem; color: var(--red); scroll-margin-bottom: 1rem }

/* The look only tints a field's border, which is too faint to be a focus ring. */
select:focus-visible, input:focus-visible { outline: 2px solid var(--ink); outline-offset: 2px }
