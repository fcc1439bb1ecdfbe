.inspector { display: flex; flex-direction: column; gap: 0.6rem; outline: none }
.account { display: flex; flex: 1; flex-direction: column; gap: 0.9rem }
.account p { margin: 0 }
.account h3 { margin: 0 0 0.2rem; font-size: 1.2rem; line-height: 1.25 }
.account .facts { margin-top: auto; padding-top: 0.75rem; border-top: 1px solid var(--rule) }

.reasons { display: grid; gap: 0.5rem; margin: 0; padding: 0; list-style: none }

.reasons li {
  margin: 0;
  padding: 0.5rem 0.75rem;
  border-left: 3px solid var(--tone);
  background: color-mix(in srgb, var(--tone) 9%, transparent);
}

.reasons button { margin: 0.5rem 0 0.2rem }

.totals { display: grid; margin: 0 -0.5rem }

.total {
  display: grid;
  grid-template-columns: auto 1fr;
  gap: 0.35rem 0.5rem;
  padding: 0.65rem 0.5rem;
  border-radius: 0.4rem;
  text-align: left;
}

.total:enabled:hover { background: color-mix(in srgb, var(--tone) 10%, transparent) }
.total span { color: var(--muted-foreground); text-align: right }
.meter { grid-column: 1 / -1; height: 0.45rem; border-radius: 1rem; background: var(--tone) }

.gauge { display: flex; flex-direction: column; outline: none }
.gauge .plot { flex: 1; min-height: 6rem }
.gauge .plot svg { overflow: visible; clip-path: inset(-4px) }
.gauge .dots { stroke-width: 6 }
.caveat { color: var(--muted-foreground) }

.invitation { display: grid; flex: 1; place-content: center; gap: 0.5rem; text-align: center }
.invitation > svg { width: 2rem; height: 2rem; margin: 0 auto; color: var(--floor) }
.invitation p { margin: 0 0 0.25rem }

.measures { display: grid; grid-template-columns: 1fr 1fr; gap: 0.75rem; margin: 0.15rem 0 0.6rem }
.measures > div { display: block }
.measures :is(dt, dd) { margin: 0; color: var(--muted-foreground); font-size: 0.8rem; font-weight: 400 }
.measures dt + dd { color: var(--foreground); font-size: 1.5rem; font-weight: 700; line-height: 1.2 }

.knees { display: grid; grid-template-columns: repeat(auto-fit, minmax(min(19rem, 100%), 1fr)); gap: 0.75rem }
.knee { display: flex; flex-direction: column }
.knee .ruled { flex: 1; min-height: 9.5rem; cursor: crosshair }
.knee svg { overflow: visible }
.knee .spread { opacity: 0.08 }
.knee .dots { stroke-width: 3.5 }
.knee .elsewhere { stroke: var(--rule) }
.knee .in-view { opacity: 0.85 }
.knee .median { fill: none; stroke: var(--foreground); stroke-width: 1.5 }
.knee .pointed { stroke: var(--foreground); stroke-width: 10 }
.knee .unit { right: 0; translate: none }
.knee .hint { min-height: 2lh; margin: 0.25rem 0 -0.5rem }

.episodes { --background: var(--panel); grid-column: 1 / -1 }
.episodes > header { margin-bottom: 0.5rem }
.episodes .buttons { flex-wrap: wrap }

.tag {
  margin-right: 0.35rem;
  padding: 0.15rem 0.6rem;
  border-radius: 1rem;
  background: color-mix(in srgb, var(--tone) 14%, transparent);
  font-size: 0.85rem;
  white-space: nowrap;
}

.handbook { width: min(44rem, 100vw - 1.5rem); max-width: none }
.handbook > header { display: flex; align-items: center; justify-content: space-between }
.handbook > h2 { margin-top: 1.5rem }
.handbook pre { overflow-x: auto }
