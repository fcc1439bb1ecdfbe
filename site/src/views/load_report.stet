// Delay under each kind of load, in figures, and how that compares with a baseline.
import browser
import icons { Icon }
import ../comparison { Side, ruling_on }
import ../files/load_sheet
import ../reporting
import ../rules/figures { Figures }
import ../rules/loads { Load }
import ../rules/verdict { Verdict }
import ../viewport
import ../words
import ./load_table { LoadTable }
import ./share_plot { SharePlot }

fn forget() {
  reporting.forget()
  Window.focus("keep-baseline")
}

fn save() {
  viewport.settle()
  Files.download(File([load_sheet.as_csv(reporting.sides)], "report.csv"))
}

pub view LoadReport() {
  <section class="panel report" aria-label="Report" aria-busy={viewport.is_moving}>
    <header>
      <h2>"Delay under each load"</h2>
      <div class="buttons">
        <button class="small" id="keep-baseline" on.click={reporting.keep()}>
          <Icon name={icons.pin}/>"Keep as baseline"
        </button>
        if reporting.baseline is not none {
          <button class="small ghost" on.click={forget()}>"Forget baseline"</button>
        }
        <button class="small ghost" on.click={save()}>
          <Icon name={icons.download}/>"Save report as CSV"
        </button>
      </div>
    </header>
    <dl class="sides">
      for side in reporting.sides {
        <dt class={side.role.name}>{side.role.label}</dt>
        <dd>"{side.title}, {words.period(side.report.span)}"</dd>
      }
    </dl>
    <div class="glance">
      for load in Load.all {
        if load.is_loaded() { <Summary load={load} sides={reporting.sides}/> }
      }
      <SharePlot sides={reporting.sides}/>
    </div>
    if reporting.baseline is none {
      <p class="hint muted">
        "To compare, keep this as the baseline, and then open another recording or move to another stretch."
      </p>
    }
    <LoadTable/>
  </section>
}

table tone(verdict: Verdict) -> Literal {
  :better => "success"
  :worse  => "danger"
  :mixed  => "warning"
  else    => "neutral"
}

view Summary(load: Load, sides: [Side]) {
  ruling = ruling_on(load, sides)

  <article class="summary" data-load={load.name}>
    <h3 aria-live="polite" aria-atomic="true">
      "{load.label} "
      if ruling?.verdict is some(verdict) {
        <span class="badge verdict {tone(verdict)}">{comparison.label(verdict)}</span>
      }
    </h3>
    if (ruling?.reason else gap_in(load, sides)) is some(reason) {
      <p class="muted">{reason}</p>
    } else {
      <dl class="changes">
        <div><dt>"Added"</dt><dd>{each_side(load, sides, added)}</dd></div>
        <div><dt>"Lost"</dt><dd>{each_side(load, sides, share_lost)}</dd></div>
        <div><dt>"95th beyond"</dt><dd>{each_side(load, sides, p95)}</dd></div>
      </dl>
    }
    for side in sides {
      for cause in side.report.row(load).troubles {
        <p class={cause.name}><i class="swatch"></i>"{side.role.label}: also {cause.label}"</p>
      }
    }
  </article>
}

// Why a row has no Added, if the side in view has none.
fn gap_in(load: Load, sides: [Side]) -> Text? {
  row = (try sides.last()).report.row(load)
  if row.added is not none { return none }
  if row.beyond.sent() == 0 { return "No probe beyond the router met this load." }
  "The floor was never seen, since no probe came back in Light."
}

fn each_side(load: Load, sides: [Side], describe: fn(Figures) -> Text?) -> Text {
  sides.filter_map(side => describe(side.report.row(load))).join(" → ")
}

fn added(row: Figures) -> Text? { words.delay_or_lost(try row.added) }

fn share_lost(row: Figures) -> Text? { words.percentage(row.beyond.lost, row.beyond.sent()) }

fn p95(row: Figures) -> Text? { words.delay_or_lost(try row.beyond.percentile(95)) }
