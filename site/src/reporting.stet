// The report on the time in view.
import ./rules/figures { Report, report_on }
import ./session
import ./viewport

pub live report: Report =
  report_on(viewport.settled, session.study, session.criteria, session.findings.spells)
