/* Signing in */
.porch { display: grid; grid-template-columns: 1fr 1fr; min-height: 100dvh }
.porch > aside {
  display: grid;
  align-content: center;
  gap: 1.25rem;
  padding: 4rem;
  border-inline-end: 24px solid transparent;
  background:
    linear-gradient(var(--navy) 0 0) padding-box,
    repeating-conic-gradient(var(--navy) 0 25%, #e9eefa 0 50%) 100% 0 / 24px 24px border-box;
  color: #c9d5ef;
}
.porch > main { align-self: center; width: min(24rem, 100% - 2rem); margin: 2rem auto }
.wordmark { display: flex; align-items: center; gap: 0.5rem; color: white; font-weight: 600 }
.motto { max-width: 16ch; color: white; font-size: 2.75rem; font-weight: 700; line-height: 1.1 }
.signed-out { visibility: hidden }
.sign-in-again { width: 26rem; border: 0; background: none; box-shadow: none }
.sign-in-again[open] { display: grid; gap: 1rem }
.sign-in-again > .row { order: -1 }
.sign-in-again::backdrop { background: var(--background) }

@media (width < 48rem) {
  .porch { grid-template: auto 1fr / 1fr }
  .porch > aside {
    padding: 2rem 1.5rem;
    border-inline-end: 0;
    border-block-end: 24px solid transparent;
    background-position: 0 100%;
  }
  .porch > main { align-self: start }
  .motto { font-size: 1.75rem }
}
