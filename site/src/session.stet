// The recording that's open, and what has been found in it.
import ./rules/survey { Survey }
import ./samples/sample { Sample }

const first_sample = Sample.stock_router

pub var title: Text = first_sample.title
pub var study = Survey(first_sample.record())

pub live criteria = @study.usual_criteria()
pub live findings = @study.findings(@criteria)
