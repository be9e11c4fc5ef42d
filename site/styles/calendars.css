/* Calendars */
.month-stepper { flex-wrap: nowrap; justify-content: space-between }
.month-stepper > strong { min-width: 8.5rem; text-align: center }
.month, .week-names {
  display: grid;
  grid-template-columns: repeat(7, minmax(0, 1fr));
  gap: 0.25rem;
}
.month { margin: 0; padding: 0; list-style: none }
.month > li { margin: 0 }
.week-names {
  margin-bottom: 0.375rem;
  color: var(--muted-foreground);
  font-size: 0.75rem;
  text-align: center;
}

.day-picker { max-width: 30rem }
.day-picker fieldset { display: block; width: 100%; padding: 0; border: 0 }
.day-picker .month button {
  display: grid;
  align-content: start;
  justify-content: center;
  gap: 0;
  width: 100%;
  height: 3rem;
  padding: 0.375rem 0;
  border: 1px solid var(--border);
  border-radius: 0.375rem;
  background: var(--card);
  line-height: 1.25;
  text-align: center;
}
.day-picker .month button:enabled:hover { border-color: var(--ring) }
.day-picker .month button:disabled { border-color: transparent; background: none; opacity: 0.45 }
.day-picker .month button:disabled:has(small) { background: var(--destructive-soft); opacity: 1 }
.day-picker .month button[aria-pressed=true] {
  background: var(--primary);
  color: var(--primary-foreground);
}
.day-picker .month small { font-size: 0.6875rem; white-space: nowrap }
.day-picker [aria-current] span { font-weight: 700; text-decoration: underline }

.wall-calendar li {
  display: grid;
  align-content: start;
  gap: 0.1875rem;
  min-height: 6.5rem;
  padding: 0.375rem;
  border: 1px solid var(--border);
  border-radius: 0.5rem;
  background: var(--card);
}
.wall-calendar li[aria-current] { border-color: var(--ring); background: var(--selected) }
.wall-calendar time { color: var(--muted-foreground); font-size: 0.8125rem }
.day-off {
  padding: 0.125rem 0.375rem;
  border-radius: 0.25rem;
  background: var(--success-soft);
  color: var(--success);
  font-size: 0.8125rem;
  text-decoration: none;
  overflow-wrap: anywhere;
}
.day-off.passed { background: var(--warning-soft); color: var(--warning) }
.day-off.taken { background: var(--secondary); color: var(--muted-foreground) }
.day-off svg { display: inline; margin-inline-end: 0.25rem; vertical-align: -0.125em }

/* A phone lists just the days on which someone is off. */
@media (width < 48rem) {
  .wall-calendar .week-names, .wall-calendar li:not(:has(a)) { display: none }
  .wall-calendar .month { display: flex; flex-direction: column }
  .wall-calendar li { min-height: 0 }
}
