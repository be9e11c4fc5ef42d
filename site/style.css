@import "stet/look";

/* The build works out the page's colors from this one, a police blue. */
@palette { color: #1d4696; gray: cool }

:root {
  --navy: #12254d;
  /* The checkered band from an officer's cap. */
  --checkers: repeating-conic-gradient(var(--navy) 0 25%, #e9eefa 0 50%) 0 0 / 8px 8px;
}

/* The frame */
.shell > header { position: sticky }
.shell > header::after {
  content: "";
  position: absolute;
  inset: 0 0 auto;
  height: 8px;
  background: var(--checkers);
}
.dead-end { justify-items: center; padding: 20vh 1rem; text-align: center }
.me { flex-wrap: nowrap; color: inherit; text-decoration: none }
.me small { display: block; color: var(--muted-foreground) }

/* Forms */
.short-form { max-width: 30rem }
.hint { display: block; margin-top: 0.25rem; color: var(--muted-foreground) }
fieldset[name=code] { display: contents }

/* Bars */
.track { display: block; height: 0.625rem; border-radius: 1rem; background: var(--secondary) }
.bar { display: block; height: 100%; border-radius: inherit; background: var(--chart-1) }

/* A claim's card is one large link. */
.claim-card { position: relative }
.claim-card:hover { border-color: var(--ring) }
.claim-card h3 a { color: inherit; text-decoration: none }
.claim-card h3 a::after { content: ""; position: absolute; inset: 0; z-index: 1 }

/* A claim's own screen */
.facts { display: grid; grid-template-columns: auto 1fr; gap: 0.5rem 1.5rem; margin: 0 }
.facts > * { margin: 0; font-size: inherit; overflow-wrap: anywhere }
.facts > dt { color: var(--muted-foreground) }
.history { margin: 0; padding: 0; list-style: none; overflow-wrap: anywhere }
.history > li { position: relative; display: grid; margin: 0 0 0 0.25rem; padding: 0 0 1rem 1.125rem; border-inline-start: 2px solid var(--border) }
.history > li:last-child { border-color: transparent }
.history > li::before { content: ""; position: absolute; inset: 0.375rem auto auto -6px; width: 10px; height: 10px; border-radius: 50%; background: var(--input) }
.history > li:first-child::before { background: var(--chart-1) }
.history p { margin: 0 }
.history q { font-style: italic }

/* Calendars */
.month-stepper { flex-wrap: nowrap; justify-content: space-between }
.month-stepper > strong { min-width: 8.5rem; text-align: center }
.month, .week-names { display: grid; grid-template-columns: repeat(7, minmax(0, 1fr)); gap: 0.25rem }
.month { margin: 0; padding: 0; list-style: none }
.month > li { margin: 0 }
.week-names { margin-bottom: 0.375rem; color: var(--muted-foreground); font-size: 0.75rem; text-align: center }

.day-picker { max-width: 30rem }
.day-picker fieldset { display: block; width: 100%; padding: 0; border: 0 }
.day-picker .month button { display: grid; align-content: start; justify-content: center; gap: 0; width: 100%; height: 3rem; padding: 0.375rem 0; border: 1px solid var(--border); border-radius: 0.375rem; background: var(--card); line-height: 1.25; text-align: center }
.day-picker .month button:enabled:hover { border-color: var(--ring) }
.day-picker .month button:disabled { border-color: transparent; background: none; opacity: 0.45 }
.day-picker .month button:disabled:has(small) { background: var(--destructive-soft); opacity: 1 }
.day-picker .month button[aria-pressed=true] { background: var(--primary); color: var(--primary-foreground) }
.day-picker .month small { font-size: 0.6875rem; white-space: nowrap }
.day-picker [aria-current] span { font-weight: 700; text-decoration: underline }

.wall-calendar li { display: grid; align-content: start; gap: 0.1875rem; min-height: 6.5rem; padding: 0.375rem; border: 1px solid var(--border); border-radius: 0.5rem; background: var(--card) }
.wall-calendar li[aria-current] { border-color: var(--ring); background: var(--selected) }
.wall-calendar time { color: var(--muted-foreground); font-size: 0.8125rem }
.day-off { padding: 0.125rem 0.375rem; border-radius: 0.25rem; background: var(--success-soft); color: var(--success); font-size: 0.8125rem; text-decoration: none; overflow-wrap: anywhere }
.day-off.taken { background: var(--secondary); color: var(--muted-foreground) }
.day-off svg { display: inline; margin-inline-end: 0.25rem; vertical-align: -0.125em }

/* A phone lists just the days on which someone is off. */
@media (width < 48rem) {
  .wall-calendar .week-names, .wall-calendar li:not(:has(a)) { display: none }
  .wall-calendar .month { display: flex; flex-direction: column }
  .wall-calendar li { min-height: 0 }
}

/* Longest waits */
.place { display: inline-block; min-width: 1.75rem; color: var(--muted-foreground) }
.wait { display: inline-grid; grid-template-columns: clamp(5rem, 16vw, 14rem) 4.5rem; align-items: center; gap: 0.5rem }

/* Compensation */
.bands { display: grid; grid-template-columns: auto 1fr auto; gap: 0.875rem 1.25rem; padding: 0 }
.bands > li { display: grid; grid-column: 1 / -1; grid-template-columns: subgrid; align-items: center; margin: 0 }
.band-rows { display: grid; gap: 0.5rem }
.band-rows > * { display: grid; grid-template-columns: 1fr 1fr 2rem; gap: 0.5rem; margin: 0 }
.band-rows input { width: 100% }

/* Signing in */
.porch { display: grid; grid-template-columns: 1fr 1fr; min-height: 100dvh }
.porch > aside {
  display: grid;
  align-content: center;
  gap: 1.25rem;
  padding: 4rem;
  border-inline-end: 24px solid transparent;
  background:
    linear-gradient(var(--navy) 0 0) padding-box,
    repeating-conic-gradient(var(--navy) 0 25%, #e9eefa 0 50%) 100% 0 / 24px 24px border-box;
  color: #c9d5ef;
}
.porch > main { align-self: center; width: min(24rem, 100% - 2rem); margin: 2rem auto }
.wordmark { display: flex; align-items: center; gap: 0.5rem; color: white; font-weight: 600 }
.motto { max-width: 16ch; color: white; font-size: 2.75rem; font-weight: 700; line-height: 1.1 }
.signed-out { visibility: hidden }
.sign-in-again { width: 26rem; border: 0; background: none; box-shadow: none }
.sign-in-again[open] { display: grid; gap: 1rem }
.sign-in-again > .row { order: -1 }
.sign-in-again::backdrop { background: var(--background) }

@media (width < 48rem) {
  .porch { grid-template: auto 1fr / 1fr }
  .porch > aside { padding: 2rem 1.5rem; border-inline-end: 0; border-block-end: 24px solid transparent; background-position: 0 100% }
  .porch > main { align-self: start }
  .motto { font-size: 1.75rem }
}
