// The provider's trouble in plain text, to send to its support desk.
import ../rules/complaints { Complaint, Totals, Trouble, complaints_about }
import ../rules/episodes { Episode }
import ../rules/recording { Recording, usual_pace }
import ../words

pub fn as_text(title: Str, recording: Recording, episodes: [Episode]) -> Text {
  complaints = complaints_about(episodes, usual_pace(recording.beyond))

  // A file's name can have line breaks in it.
  name = title.replace("\r", " ").replace("\n", " ")
  lines = ["Trouble on your network, from {name}, {words.period(recording.span())}"]
    + complaints.map(line_for)
    + [last_line(Totals.of(complaints))]
  lines.join("\n") + "\n"
}

fn line_for(complaint: Complaint) -> Text {
  line = "{words.moment(complaint.at)}: {describe(complaint.trouble)}"
  if complaint.own_causes.is_empty() { return line }
  "{line} Our own trouble is left out: {complaint.own_causes.map(it => it.label).join(", ")}."
}

fn describe(trouble: Trouble) -> Text {
  match trouble {
    :rise(harm, length, lost) => {
      deed = match harm {
        :added(height) => "added up to {words.delay(height)}"
        :dropped => "dropped probes"
        :unanswered => "answered nothing"
      }

      "your network {deed} for {words.duration(length)}. Probes lost: {lost.with_commas()}."
    }
    :step(size) => "your route changed, by {words.change(size)}."
  }
}

fn last_line(totals: Totals) -> Text {
  (lost, changes) = (totals.lost.with_commas(), totals.route_changes.with_commas())
  "In all: {words.duration(totals.length)} of trouble. Probes lost: {lost}. Route changes: {changes}."
}
