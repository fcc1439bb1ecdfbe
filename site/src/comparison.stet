// The two sides of a comparison, and its verdicts in words.
import ./rules/figures { Figures, Report }
import ./rules/loads { Load }
import ./rules/verdict { Verdict, judge, least_probes }
import ./words

pub table Role | label: Str {
  baseline     | "Baseline"
  current      | "In view"
}

// A report, with the name of its recording.
pub data Side { key role: Role, title: Text, report: Report }

// `reason` says why the rows can't be compared, if they can't.
pub data Ruling { verdict: Verdict, reason: Text? }

// There's one only for a loaded row, and only if there are two sides. The baseline comes first.
pub fn ruling_on(load: Load, sides: [Side]) -> Ruling? {
  [baseline, current] = sides else return none
  if not load.is_loaded() { return none }
  (before, after) = (baseline.report.row(load), current.report.row(load))
  verdict = judge(load, before, after)
  Ruling { verdict, reason: reason_for(verdict, before, after) }
}

pub table label(verdict: Verdict) -> Str {
  :better          => "Better"
  :worse           => "Worse"
  :mixed           => "Mixed"
  :same            => "Same"
  :cant_compare(_) => "Can't compare"
}

fn reason_for(verdict: Verdict, before: Figures, after: Figures) -> Text? {
  :cant_compare(obstacle) = verdict else return none
  match obstacle {
    :few_probes => {
      (kept, shown) = (before.beyond.sent().with_commas(), after.beyond.sent().with_commas())
      "Too few probes: {kept} in the baseline and {shown} in view. Each side needs {least_probes}."
    }
    :no_floor => {
      place = match (before.added, after.added) {
        (none, none) => "either recording"
        (none, _) => "the baseline's recording"
        else => "this recording"
      }

      "The floor was never seen in {place}, since no probe came back in Light."
    }
    :speed(direction) => {
      (some(kept), some(shown)) =
        (before.speed(direction), after.speed(direction)) else panic("a loaded row has its speeds")
      "The {direction.name} speeds are too far apart: {words.speed(kept)} in the baseline and {words.speed(shown)} in view."
    }
  }
}
