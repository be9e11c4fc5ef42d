@import "stet/look";
@import "./styles/calendars.css";
@import "./styles/claims.css";
@import "./styles/sign_in.css";

/* The build works out the page's colors from this one, a police blue. */
@palette { color: #1d4696; gray: cool }

:root {
  --navy: #12254d;
  /* The checkered band from an officer's cap. */
  --checkers: repeating-conic-gradient(var(--navy) 0 25%, #e9eefa 0 50%) 0 0 / 8px 8px;
}

/* The frame */
.shell > header { position: sticky; padding-top: 0.75rem }
.shell > header::after {
  content: "";
  position: absolute;
  inset: 0 0 auto;
  height: 8px;
  background: var(--checkers);
}
main > .stats { margin-bottom: 1.75rem }
.dead-end { justify-items: center; padding: 20vh 1rem; text-align: center }
.me { flex-wrap: nowrap; color: inherit; text-decoration: none }
.me small { display: block; color: var(--muted-foreground) }

/* Forms */
.short-form { max-width: 30rem }
form > p, .card.stack > header { margin-block: 0 }
.hint { display: block; margin-top: 0.25rem; color: var(--muted-foreground) }
fieldset[name=code] { display: contents }

/* Bars */
.track { display: block; height: 0.625rem; border-radius: 1rem; background: var(--secondary) }
.bar { display: block; height: 100%; border-radius: inherit; background: var(--chart-1) }

/* Longest waits */
.place { display: inline-block; min-width: 1.75rem; color: var(--muted-foreground) }
.wait {
  display: inline-grid;
  grid-template-columns: clamp(4rem, 12vw, 14rem) 4.5rem;
  align-items: center;
  gap: 0.5rem;
}

/* Compensation */
.bands { display: grid; grid-template-columns: auto 1fr auto; gap: 0.875rem 1.25rem; padding: 0 }
.bands > li {
  display: grid;
  grid-column: 1 / -1;
  grid-template-columns: subgrid;
  align-items: center;
  margin: 0;
}
.band-rows { display: grid; gap: 0.5rem }
.band-rows > * { display: grid; grid-template-columns: 1fr 1fr 2rem; gap: 0.5rem; margin: 0 }
.band-rows input { width: 100% }

/* Extra hours */
td.reason { white-space: normal; overflow-wrap: anywhere }

/* People */
.withdrawn :is(div, small) { white-space: normal; overflow-wrap: anywhere }
