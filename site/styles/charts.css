/* Charts are stretched to fit, so their strokes mustn't scale and their labels are HTML. */
.plot { position: relative; min-width: 0 }
.plot > svg { position: absolute; inset: 0; width: 100%; height: 100% }
.plot path { vector-effect: non-scaling-stroke; stroke-linecap: round; stroke-linejoin: round }

.ruled {
  border-bottom: 1px solid var(--floor);
  background: linear-gradient(var(--rule) 1px, transparent 1px) 0 0 / 100% 50%;
}

.level, .axis { color: var(--muted-foreground); font-size: 0.7rem; white-space: nowrap }
.level { position: absolute; left: 0; padding-right: 0.25rem; background: color-mix(in srgb, var(--panel) 75%, transparent) }
.level.top { top: 1px }
.level.half { top: calc(50% + 1px) }
.axis { height: 1.2rem }
.axis span { position: absolute; top: 0.2rem; translate: -50% }

.paint { fill: var(--tone) }
.floor { fill: var(--floor) }
.spread { fill: var(--tone, var(--foreground)); opacity: 0.18 }
.mean { fill: none; stroke: var(--tone, var(--foreground)); stroke-width: 1.1 }
.dots { stroke: var(--tone, var(--foreground)); stroke-width: 4.5 }
.lit { fill: var(--lit) }
.guide { fill: none; stroke: var(--foreground); stroke-dasharray: 3 5; opacity: 0.55 }
.plot .loss { stroke: var(--loss); stroke-width: 2; stroke-linecap: butt }

.timeline { --gutter: 8.25rem }
.lanes { position: relative }
.lane { display: grid; grid-template-columns: var(--gutter) minmax(0, 1fr) }
.lane > .plot { grid-column: 2 }
.lane-title { align-self: center; font-size: 0.8rem; font-weight: 600 }
.lane-title small { display: block; color: var(--muted-foreground); font-size: 0.75rem; font-weight: 400 }
.lane > .ruled { height: 3rem; margin-top: 0.5rem }
.lane.beyond > .ruled { height: 11rem }
.lane.router > .ruled { height: 5.5rem }
.lane:not(.beyond) .level.half { display: none }
.traffic .paint { opacity: 0.35 }

/* A chart with a dashed level has its scale and its key above it, where the line can't run into them. */
.lane.traffic > .ruled, .gauge .ruled { margin-top: 1.4rem }
:is(.traffic, .gauge) :is(.level.top, .level.key) { top: auto; bottom: 100%; background: none }
.level.key { right: 0; left: auto; padding: 0; color: var(--foreground) }
.level.key::before { content: ""; display: inline-block; width: 1.1rem; margin-right: 0.3rem; border-top: 1px dashed; vertical-align: middle }

/* A chart that can have marks anywhere keeps its scale in a margin, and its caption above. */
.margined { margin-top: 1.4rem }
.margined, .margined + .axis { margin-left: 2.5rem }
.margined .level { right: 100%; left: auto; padding-right: 0.45rem; background: none; translate: 0 -50% }
.margined .level.caption { right: auto; bottom: calc(100% + 0.35rem); left: 0; translate: none }

.losses .lane-title { padding-right: 0.5rem; color: var(--loss); font-size: 0.7rem; font-weight: 400; line-height: 1 }
.losses .plot { width: 100%; height: 0.55rem; margin-top: 2px; background: color-mix(in srgb, var(--loss) 6%, transparent) }

.surface { position: absolute; inset: 0 0 0 var(--gutter); cursor: crosshair; touch-action: pan-y; user-select: none }
.surface:active { cursor: grabbing }
.cursor { position: absolute; inset-block: 0; border-left: 1px solid var(--muted-foreground); pointer-events: none }

.readout {
  position: absolute;
  top: 0.75rem;
  left: 0.75rem;
  padding: 0.5rem 0.65rem;
  border: 1px solid var(--rule);
  border-radius: 0.4rem;
  background: var(--panel);
  box-shadow: 0 4px 14px #0002;
  font-size: 0.78rem;
  white-space: nowrap;
}

.flipped .readout { right: 0.75rem; left: auto }

.overview { height: 0.9rem; margin: 0.4rem 0; background: var(--desk); cursor: pointer; touch-action: pan-y }
.window { position: absolute; inset-block: -3px; min-width: 4px; border: 1.5px solid var(--foreground); border-radius: 3px }

.swatch { display: inline-block; width: 0.55rem; height: 0.55rem; margin-right: 0.4rem; border-radius: 50%; background: var(--tone) }

.cause-lanes { display: grid; gap: 2px; margin-top: 0.35rem }
.cause-lanes .lane-title { font-size: 0.75rem; font-weight: 400; line-height: 0.95rem }
.cause-lanes .plot { background: color-mix(in srgb, var(--desk) 60%, transparent) }

.bar {
  position: absolute;
  inset-block: 0;
  min-width: 5px;
  min-height: 0;
  padding: 0;
  border-radius: 2px;
  background: color-mix(in srgb, var(--tone) 25%, transparent);
  cursor: pointer;
}

/* A short episode's bar is thin, so it takes clicks from a little way off. */
.bar::after { content: ""; position: absolute; inset: 0 -5px }
.bar.step { inset-block: calc(50% - 5px); min-width: 10px; background: var(--tone); translate: -50%; rotate: 45deg }
.unexplained .bar { background: var(--tone) }
.bar:hover, .bar[aria-pressed="true"] { box-shadow: 0 0 0 1.5px var(--foreground) }

.measured { position: absolute; inset-block: 0.5rem 0; border-inline: 1px dashed var(--floor); background: color-mix(in srgb, var(--foreground) 4%, transparent) }
.measured span { position: absolute; top: 0.2rem; left: 50%; font-size: 0.75rem; font-weight: 600; white-space: nowrap; translate: -50% }

.axis.ends { display: flex; justify-content: space-between; padding-top: 0.2rem }
.axis.ends span { position: static; translate: none }
.fit { stroke: var(--foreground); stroke-width: 1.5 }

@media (width < 44rem) {
  .timeline { --gutter: 6.25rem }
  .lane .lane-title { font-size: 0.65rem }
  .beyond .mean { stroke-width: 0.5 }
  .timeline .axis span:nth-child(even) { display: none }
}
