.inspector { display: flex; flex-direction: column; gap: 0.6rem; outline: none }
.account { display: flex; flex: 1; flex-direction: column; gap: 0.9rem }
.account p { margin: 0 }
.account h3 { margin: 0 0 0.2rem; font-size: 1.2rem; line-height: 1.25 }
.account .facts { margin-top: auto; padding-top: 0.75rem; border-top: 1px solid var(--rule) }

.reasons { display: grid; gap: 0.5rem; margin: 0; padding: 0; list-style: none }

.reasons li {
  margin: 0;
  padding: 0.5rem 0.75rem;
  border-left: 3px solid var(--tone);
  background: color-mix(in srgb, var(--tone) 9%, transparent);
}

.totals { display: grid; margin: 0 -0.5rem }

.total {
  display: grid;
  grid-template-columns: auto 1fr;
  gap: 0.35rem 0.5rem;
  padding: 0.65rem 0.5rem;
  border-radius: 0.4rem;
  text-align: left;
}

.total:enabled:hover { background: color-mix(in srgb, var(--tone) 10%, transparent) }
.total span { color: var(--muted-foreground); text-align: right }
.meter { grid-column: 1 / -1; height: 0.45rem; border-radius: 1rem; background: var(--tone) }
