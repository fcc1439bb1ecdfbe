// The report on the time in view, and the one that's kept to compare it with.
import ./comparison { Side }
import ./rules/figures { report_on }
import ./session
import ./viewport

pub var baseline: Side? = none

pub live current = Side {
  role: :current,
  title: session.title,
  report: report_on(viewport.settled, session.survey, session.criteria, session.findings.spells),
}

pub live sides: List<Side> = if @baseline is some(kept) { [kept, @current] } else { [@current] }

// It keeps the time that's in view now, even if the report hadn't caught up with that.
pub fn keep() {
  viewport.settle()
  @baseline = Side { ..@current, role: :baseline }
}

pub fn forget() { @baseline = none }
