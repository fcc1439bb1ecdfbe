// How to read the page, and how to write a log for it.
import browser
import widgets/dialog
import ../rules/causes { Cause }
import ../samples/example_log { example_log }

const log_excerpt = """
  time,router_ms,beyond_ms,up_mbps,down_mbps
  14:06:00,1.9,32.5,19.8,0.4
  14:06:01,2.1,lost,20.1,0.5
  """

table meaning(cause: Cause) -> Str {
  :wireless       => "The router's own probes were slow or lost. A busy router can look the same."
  :upload_queue   => "The delay appeared past the router, while the upload was near its limit, or came and went with an upload."
  :download_queue => "The delay appeared past the router, while the download was near its limit, or came and went with a download."
  :farther_out    => "Five probes in a row were slow or lost past the router, and neither queue accounts for them."
  :route_change   => "The floor moved by 4 ms or more, and the router doesn't account for it. Traffic was recorded both ways for most of the five minutes on the higher side, or else it could be a full queue."
}

// Its children are the list of keys.
pub view Guide(on.close, children: view()) {
  <dialog.Dialog class="handbook" aria-label="Guide" on.close={on.close()}>
    <header>
      <h2>"Reading the page"</h2>
      <button class="small" on.click={on.close()}>"Close"</button>
    </header>
    <p>
      "The gray floor is the delay when nothing is waiting. Above it, the line is the mean of the "
      "probes that came back, and the pale band runs from the fastest to the slowest. Lost probes are "
      "the red ticks. A diamond is a step in the floor, and the dashed line in a traffic lane is the "
      "speed at which that direction's queue starts to fill. A new floor has to hold for five "
      "minutes, not counting any outage, or pause in the recording. One that's 15 ms or more below the "
      "floor beside it needs only a minute and ten probes."
    </p>
    <p>
      "A higher level is a rise, and no floor, if it's seen only under traffic and ends when that does, "
      "or only while a direction is busy by the limit that you typed. If your line slows down, type its "
      "limit, or else its full queue can pass for the provider's trouble."
    </p>
    <p>
      "Before any of a rise is placed past the router, the worst rise among the nearby router probes "
      "is taken off it, and a lost router probe hides it. But brief spikes, late or lost, don't hide "
      "a rise that lasts for ten probes. They only count against the probes that went with them. An "
      "episode then gets every label that fits."
    </p>
    <ul class="reasons">
      for cause in Cause.all {
        <li class={cause.name}><b>"{cause.label}. "</b>{meaning(cause)}</li>
      }
    </ul>
    <p>
      "A direction's limit is the speed from which its median delay is 5 ms or more above that of the "
      "idle line, so jitter that's the same at every speed isn't a climb. A faster burst of up to "
      "ten seconds doesn't hide it."
    </p>
    <p>
      "The gauge measures a direction's queue only until the other direction takes over, as in a speed "
      "test, and never by the speed of acknowledgments."
    </p>
    <ReportRules/>
    <NoteRules/>
    <h2>"Your own recording"</h2>
    <p>"Open or drop a CSV file like this. It never leaves your browser."</p>
    <pre>{log_excerpt}</pre>
    <p>
      "Times can be seconds, times of day or ISO dates with times. Write a lost probe as lost, "
      "timeout, *, 0 or -1. An empty cell means that nothing was sent or measured."
    </p>
    <button on.click={Files.download(File([example_log()], "example.csv"))}>
      "Download an example"
    </button>
    <h2>"Keys"</h2>
    children()
    <p>
      "On the charts, the arrow keys move through time, and comma and period move the readout. "
      "On a plot of delay against speed, the arrows choose a speed, and Enter goes to the worst "
      "delay from there up. On the report's tabs, the arrows choose the row to plot."
    </p>
  </dialog.Dialog>
}

view ReportRules() {
  <h2>"Did a change help?"</h2>
  <p>
    "The report puts each probe in view in one row, by the traffic that it met: Upload, Download, "
    "Both ways, Light if neither direction was loaded, or Unrecorded if either wasn't recorded. A "
    "direction is loaded near its limit, and during a transfer that fills its queue. It's also "
    "loaded from three quarters of the speed of the recording's fastest transfer that way, though "
    "not by acknowledgments. If you type its limit, it's loaded just from nine tenths of that."
  </p>
  <p>
    "The median and the 95th are the least delays within which half and 95% of the probes came back. "
    "If too many were lost to reach one, it says “lost”, which is more than any delay. Added is the "
    "median rise beyond the router, above each probe's own floor. There's none unless the recording "
    "has an answer from beyond in Light. Wireless or Farther out is named if it's painted over a "
    "tenth or more of a row's probes beyond the router. The plot has the share of those probes that "
    "came back within each delay, so losses keep a curve short of 100%."
  </p>
  <p>
    "Press Keep as baseline, and then open another recording or move to another stretch. The baseline "
    "stays as it is until you replace it, forget it or reload. Each loaded row then gets a verdict. "
    "Its card also shows the 95th beyond the router, which the verdict doesn't look at."
  </p>
  <ul>
    <li>
      <b>"Can't compare"</b>
      " if either side has under ten probes beyond the router, or no Added, or if a loaded "
      "direction's speed on one side is under four fifths of the other's."
    </li>
    <li>
      <b>"Better"</b>" or "<b>"Worse"</b>" if all that changed went that way, "<b>"Mixed"</b>
      " if delay and loss disagree, and "<b>"Same"</b>" if neither changed."
    </li>
    <li>"Delay changed if Added differs by at least 5 ms, and at least a tenth of the larger."</li>
    <li>
      "Loss changed if the shares lost beyond the router differ by at least two percentage points, "
      "and the worse side lost three or more."
    </li>
  </ul>
  <p>
    "A line that was never filled counts as loaded at its heaviest transfer, so type its real limit "
    "if you know it. An upload under a fifteenth of the download's speed passes for acknowledgments. "
    "A probe's speed is the heaviest of the five seconds around it, so a brief stall doesn't show. "
    "Added includes any Wi-Fi trouble or trouble farther out, and a verdict doesn't allow for those."
  </p>
}

view NoteRules() {
  <h2>"Writing to the provider"</h2>
  <p>
    "Save note for the provider, above the table of episodes, saves plain text to send to a support "
    "desk. It covers the whole recording under the current thresholds, whatever is in view. Each "
    "episode labeled Farther out or Route change gets a line, in order of time, and the last line "
    "adds them up. With no such episode, the button is disabled."
  </p>
  <p>
    "A line has just the provider's part, so its figures can be smaller than the table's. Any rise or "
    "step at the router is taken off its height, even a little jitter. A rise's time and losses are "
    "only those of Farther out, without the Wi-Fi's or a full queue's. If the episode has other "
    "labels, the line names them as left out."
  </p>
  <p>
    "If nothing came back, the line says that the network answered nothing. If some probes did, but "
    "less than the least rise was added, it says that the network dropped probes."
  </p>
}
