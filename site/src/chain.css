.chain { display: flex; flex-wrap: wrap; gap: 1.25rem 0; margin: 0; padding: 0; list-style: none }

.stop {
  --ink: var(--muted-foreground);
  --paper: var(--secondary);
  position: relative;
  display: grid;
  align-content: start;
  width: 8.25rem;
  margin: 0;
}
.stop:last-child { width: auto }
.stop > strong { margin-top: 0.5rem; font-size: 0.8125rem }
.stop > small { color: var(--muted-foreground) }
.stop > .earned { color: var(--primary-text); font-weight: 600 }

/* The arrow to the next stop. */
.stop:not(:last-child)::before, .stop:not(:last-child)::after {
  content: "";
  position: absolute;
  inset-inline-end: 0.625rem;
  border: 0 solid var(--input);
}
.stop:not(:last-child)::before { top: 2.25rem; inset-inline-start: 5.125rem; border-top-width: 2px }
.stop:not(:last-child)::after {
  top: calc(2rem + 1px);
  width: 0.5rem;
  height: 0.5rem;
  border-width: 2px 2px 0 0;
  rotate: 45deg;
}

.leaf {
  display: grid;
  place-content: center;
  justify-items: center;
  width: 4.5rem;
  height: 4.5rem;
  border: 2px solid transparent;
  border-radius: 0.625rem;
  background: var(--paper);
  color: var(--ink);
  font-size: 0.6875rem;
  line-height: 1.25;
}
.leaf > b { font-size: 1.5rem; line-height: 1.1 }

.canceled { --ink: var(--destructive); --paper: var(--destructive-soft) }
.reported { --ink: var(--primary-text); --paper: var(--selected) }
.unassigned, .passed { --ink: var(--warning); --paper: var(--warning-soft) }
.booked { --ink: var(--success); --paper: var(--success-soft) }
.taken { --ink: var(--card); --paper: var(--success) }
.reported > .leaf, .unassigned > .leaf { border: 2px dashed }
.booked > .leaf, .passed > .leaf { border-color: currentColor }
.unassigned :global(svg) { width: 1.5rem; height: 1.5rem }

@media (width < 30rem) {
  .stop { width: 50% }
}
