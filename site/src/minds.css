.minds { padding: 0.6rem 0.75rem 0.9rem }

.minds :global([role="tablist"]) {
  --cameo: 2.3rem;
  display: flex;
  gap: 0;
  border: 0;
  box-shadow: none;
}

.minds :global([role="tab"]) {
  display: flex;
  flex: 1;
  flex-direction: column;
  gap: 0.1rem;
  height: auto;
  padding: 0.3rem 0 0.15rem;
  border: 0;
  border-radius: var(--radius);
  box-shadow: none;
  color: var(--ink);
  font-size: 0.85rem;
}

.minds :global([role="tab"][aria-selected="true"]) { background: var(--ink); color: var(--paper) }
.minds :global([role="tab"]:focus-visible) { outline-color: var(--gold); outline-offset: -5px }
.minds :global([role="tabpanel"]:focus-visible) { outline-offset: 4px }

h2 { margin: 0.9rem 0 0; font-size: 1rem }
p { margin: 0.35rem 0 0; font-size: 0.95rem; line-height: 1.35 }
.hurt { color: var(--red) }

.nerve {
  display: flex;
  flex-wrap: wrap;
  align-items: center;
  gap: 0.15rem;
  min-height: 2.2rem;
  margin-block: 0.5rem;
  padding: 0.3rem 0.4rem 0.3rem 0.8rem;
  border-radius: 1.1rem;
  background: #efe2c6;
}

.nerve b { flex: 1 }
.nerve.ready { background: #c8e3b0 }

.vacancy {
  flex: none;
  width: 1.6rem;
  height: 1.6rem;
  border: 2px dashed #a8977a;
  border-radius: 50%;
}
