// How the tests read what was found in a recording.
import ./causes { Cause, Criteria }
import ./findings { Findings }
import ./floor { Plateau, find_floor }
import ./reading { Reading, take_readings }
import ./recording { Recording, second }
import ./survey { Survey, usual_threshold }
import ./traffic { Traffic, no_limits }

pub fn usual_criteria(survey: Survey) -> Criteria { survey.criteria(usual_threshold) }

pub fn usual_findings(survey: Survey) -> Findings { survey.findings(usual_criteria(survey)) }

// A list for each episode, which is empty if it fits no cause.
pub fn labels_by_episode(survey: Survey) -> List<List<Cause>> {
  usual_findings(survey).episodes.map(it => it.causes)
}

// Every episode's labels in one list, with any repeats.
pub fn all_labels(survey: Survey) -> List<Cause> { labels_by_episode(survey).flat_map(it => it) }

// The floor as it's found with no help from transfers or typed limits.
pub fn unaided_floor(recording: Recording) -> List<Plateau> {
  find_floor(recording, Traffic(recording), [], no_limits)
}

pub fn readings_of(recording: Recording) -> List<Reading> {
  take_readings(recording, Traffic(recording), unaided_floor(recording))
}

// Each plateau's first second, and its floors beyond and at the router in milliseconds.
pub fn plateaus(survey: Survey) -> List<(Int, Int, Int?)> {
  survey.floor.map(
    it => (it.span.from / second, it.beyond / 1000, it.router.map(time => time / 1000))
  )
}
