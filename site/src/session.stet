// The recording that's open, and what has been found in it.
import ./rules/recording { Recording }
import ./rules/survey { Survey }
import ./samples/sample { Sample }

const first_sample = Sample.stock_router

pub var title: Text = first_sample.full_title()
pub var study = Survey(first_sample.record())

pub live criteria = @study.usual_criteria()
pub live findings = @study.findings(@criteria)

pub fn replace_with(name: Str, take opened: Recording) {
  @title = name
  @study = Survey(opened)
}
