/* A claim's card is one large link. */
.claim-card { position: relative; display: flex; flex-direction: row; gap: 1rem 1.5rem }
.claim-card > * { margin: 0 }
.claim-card > svg { flex: none; align-self: center; margin-inline-start: auto }
.claim-card .summary {
  display: grid;
  flex: 0 0 14rem;
  place-content: start;
  justify-items: start;
  gap: 0.5rem;
  font-size: 0.8125rem;
  overflow-wrap: anywhere;
}
.claim-card .summary > * { margin: 0 }
.claim-card h3 { font-size: 1.0625rem }
.claim-card:hover { border-color: var(--ring) }
.claim-card h3 a { color: inherit; text-decoration: none }
.claim-card h3 a::after { content: ""; position: absolute; inset: 0; z-index: 1 }

@media (width < 48rem) {
  .claim-card { flex-direction: column }
  .claim-card .summary { flex: none }
}

/* A claim's own screen */
.claim-top { display: flex; flex-flow: row wrap; align-items: start; gap: 1.5rem }
.claim-top > * { margin: 0 }
.claim-top > :first-child { flex: 999 1 20rem }
.claim-top > .stats {
  display: grid;
  flex: 1 0 15.5rem;
  grid-template-columns: 1fr 1fr;
  gap: 0.75rem 1rem;
}
.claim-top > .stats > div { padding: 0; border: 0 }
.claim-top > .stats dd { font-size: 1.5rem }
.facts { display: grid; grid-template-columns: auto 1fr; gap: 0.5rem 1.5rem; margin: 0 }
.facts > * { margin: 0; font-size: inherit; overflow-wrap: anywhere }
.facts > dt { color: var(--muted-foreground) }
.history { margin: 0; padding: 0; list-style: none; overflow-wrap: anywhere }
.history > li {
  position: relative;
  display: grid;
  margin: 0 0 0 0.25rem;
  padding: 0 0 1rem 1.125rem;
  border-inline-start: 2px solid var(--border);
}
.history > li:last-child { border-color: transparent }
.history > li::before {
  content: "";
  position: absolute;
  inset: 0.375rem auto auto -6px;
  width: 10px;
  height: 10px;
  border-radius: 50%;
  background: var(--input);
}
.history > li:first-child::before { background: var(--chart-1) }
.history p { margin: 0 }
.history q { font-style: italic }
.history .change { font-size: 0.8125rem }
h2.put-right { margin-top: 1rem }
.alert { overflow-wrap: anywhere }
