body { background: var(--desk); font-variant-numeric: tabular-nums }

.app { max-width: 104rem; min-height: 100dvh; margin: 0 auto; padding: 0 1.25rem 2rem; border: 0 }
.app.dropping { outline: 3px dashed var(--primary); outline-offset: -6px }

.masthead { display: flex; flex-wrap: wrap; align-items: center; gap: 0.5rem; padding: 0.75rem 0 }
.masthead h1 { display: flex; align-items: center; gap: 0.5rem; margin: 0 1rem 0 0; font-size: 1.25rem }

.source { min-width: 0; margin: 0; color: var(--muted-foreground); overflow-wrap: anywhere }
.masthead .buttons { flex-wrap: wrap }

.refusal { position: sticky; top: 0.5rem; z-index: 5; display: flex; align-items: center; margin-bottom: 0.75rem }
.refusal p { flex: 1; margin: 0 }

.bench { display: grid; gap: 0.75rem; grid-template-columns: minmax(0, 1fr) 22rem }

.panel {
  min-width: 0;
  padding: 0.85rem 1rem;
  border: 1px solid var(--rule);
  border-radius: 0.6rem;
  background: var(--panel);
}

.panel h2 { margin: 0; font-size: 0.95rem }
.panel > header { display: flex; flex-wrap: wrap; align-items: center; gap: 0.25rem 0.75rem; min-height: 1.9rem }
.buttons { display: flex; align-items: center; gap: 0.25rem; margin-left: auto }
.hint { margin: 0; font-size: 0.8rem }

.facts { display: grid; grid-template-columns: auto auto; gap: 0.15rem 1rem; margin: 0 }
.facts dt { margin: 0; color: var(--muted-foreground); font-size: inherit; font-weight: 400 }
.facts dd { margin: 0; font-weight: 600; text-align: right }

@media (width < 68rem) {
  .bench { grid-template-columns: repeat(2, minmax(0, 1fr)); grid-auto-flow: dense }
  .timeline, .knees { grid-column: 1 / -1 }
}

@media (width < 44rem) {
  .app { padding-inline: 0.6rem }
  .bench { grid-template-columns: minmax(0, 1fr) }
  .panel { padding-inline: 0.75rem }
  .masthead .buttons { flex: 1 0 100%; justify-content: space-between }
  .masthead .buttons > button { padding-inline: 0.5rem }
  .masthead .buttons svg, .timeline .hint { display: none }
}
