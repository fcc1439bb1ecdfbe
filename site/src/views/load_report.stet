// Delay under each kind of load, in figures.
import ../reporting
import ../session
import ../viewport
import ../words
import ./load_table { LoadTable }

pub view LoadReport() {
  <section class="panel report" aria-label="Report" aria-busy={viewport.is_moving}>
    <header><h2>"Delay under each load"</h2></header>
    <p class="sides muted">"{session.title}, {words.period(reporting.report.span)}"</p>
    <LoadTable/>
  </section>
}
