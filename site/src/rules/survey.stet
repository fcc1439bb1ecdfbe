// All that can be worked out from a recording before the tester's settings come into it.
import ./causes { Criteria, Threshold }
import ./episodes { Findings, find_episodes }
import ./floor { Plateau, find_floor }
import ./knee { Curves, find_curves }
import ./reading { Reading, take_readings }
import ./recording { Recording, Span }

pub const usual_threshold: Threshold = 15_000

pub data Survey {
  recording: Recording,
  span: Span,
  floor: List<Plateau>,
  readings: List<Reading>,
  curves: Curves,
}

pub fn Survey.new(take recording: Recording) -> Survey {
  span = recording.span()
  floor = find_floor(recording)
  readings = take_readings(recording, floor)
  curves = find_curves(recording, readings)
  Survey { recording, span, floor, readings, curves }
}

// Unless the tester says otherwise, each queue starts to fill at its knee.
pub fn Survey.usual_criteria(self) -> Criteria {
  Criteria {
    threshold: usual_threshold,
    upload_limit: @curves.upload.knee?.speed,
    download_limit: @curves.download.knee?.speed,
  }
}

pub fn Survey.findings(self, criteria: Criteria) -> Findings {
  find_episodes(@recording, @floor, @readings, criteria)
}
