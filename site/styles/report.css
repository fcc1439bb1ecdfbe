.report {
  --background: var(--panel);
  container: report / inline-size;
  display: grid;
  grid-column: 1 / -1;
  grid-template-columns: minmax(0, 1fr);
  gap: 0.6rem;
}

.report .buttons { flex-wrap: wrap }

/* The figures fade while they're waiting for a long drag to end. */
.report[aria-busy="true"] > :not(header) { opacity: 0.5; transition: opacity 0.2s 0.3s }

.report .baseline { color: var(--muted-foreground) }

.sides { display: grid; grid-template-columns: auto minmax(0, 1fr); gap: 0.1rem 0.75rem; margin: 0 }
.sides :is(dt, dd) { margin: 0; font-size: inherit; overflow-wrap: anywhere }
.sides dt { color: var(--foreground); font-weight: 600; white-space: nowrap }

.glance { display: grid; grid-template-columns: minmax(0, 1fr); gap: 0.6rem 1.5rem }
.summary { margin: 0; padding: 0.65rem 0.85rem; border-radius: 0.45rem; background: var(--desk) }
.summary h3 { display: flex; align-items: center; justify-content: space-between; margin: 0; font-size: 0.95rem }
.summary p { margin: 0.35rem 0 0; font-size: 0.85rem }
.summary .verdict { font-size: 0.95rem; font-weight: 700 }

.changes { display: flex; flex-wrap: wrap; gap: 0.25rem 1.5rem; margin: 0.25rem 0 0 }
.changes > div { display: block }
.changes dt { margin: 0; color: var(--muted-foreground); font-size: 0.8rem; font-weight: 400 }
.changes dd { margin: 0; font-size: 1.25rem; font-weight: 700; line-height: 1.2 }

/* The baseline's curve is dashed, so that it can be told apart without its color. */
.shares { display: flex; flex-direction: column; min-width: 0 }
.shares [role="tablist"] { flex-wrap: wrap; gap: 0 0.85rem }
.shares [role="tab"] { padding-inline: 0 }
.shares [role="tabpanel"] { display: flex; flex: 1; flex-direction: column; margin: 0; padding: 0.5rem 0.75rem 0 0 }
.shares .ruled { flex: 1; min-height: 9.5rem }
.shares svg { overflow: visible }
.shares .current { color: var(--curve) }
.curve { fill: none; stroke: currentColor; stroke-width: 2 }
.curve.baseline { stroke-dasharray: 5 5 }

.legend { display: flex; flex-wrap: wrap; gap: 0 1.25rem; margin: 0.25rem 0 0; padding: 0; font-size: 0.8rem; list-style: none }
.legend li { margin: 0 }
.legend li::before { content: ""; display: inline-block; width: 1.3rem; margin-right: 0.4rem; border-top: 2px solid; vertical-align: middle }
.legend .baseline::before { border-top-style: dashed }

@container report (width >= 44rem) {
  .glance { grid-template-columns: minmax(21rem, 2fr) minmax(0, 3fr) }
  .shares { grid-area: 1 / 2 / span 3 }
}

/* Each cell has a line for each side. */
.pair { display: grid }
.no-probes { display: block }
.report th, .report th * { white-space: normal }
.met + .met { margin-left: 0.5rem }

@container report (48rem < width < 64rem) {
  .report :is(th, td) { padding-inline: 0.25rem; font-size: 0.78rem }
}

/* At this width the table makes a card of each row, which has room for the sides to stand abreast. */
@container report (width <= 48rem) {
  .report tbody { display: grid; grid-template-columns: repeat(auto-fit, minmax(min(21rem, 100%), 1fr)) }
  .report tr { align-content: start }
  .report tr:has(.no-probes) td:not(:first-child) { display: none }
  .pair { width: 100%; grid-auto-columns: 1fr; grid-auto-flow: column; gap: 0.5rem }
  .met, .met + .met { display: block; margin: 0 }
}
