// How to read the page, and how to write a log for it.
import browser
import widgets/dialog
import ../rules/causes { Cause }
import ../samples/example_log { example_log }

const log_excerpt = """
  time,router_ms,beyond_ms,up_mbps,down_mbps
  14:06:00,1.9,32.5,19.8,0.4
  14:06:01,2.1,lost,20.1,0.5
  """

table meaning(cause: Cause) -> Str {
  :wireless       => "The router's own probes were slow or lost. A busy router can look the same."
  :upload_queue   => "The delay appeared past the router, while the upload was near its limit, or came and went with an upload."
  :download_queue => "The delay appeared past the router, while the download was near its limit, or came and went with a download."
  :farther_out    => "Five probes in a row were slow or lost past the router, and neither queue accounts for them."
  :route_change   => "The floor moved by 4 ms or more, and the router doesn't account for it. Traffic was recorded both ways for most of the five minutes on the higher side, or else it could be a full queue."
}

// Its children are the list of keys.
pub view Guide(on.close, children: view()) {
  <dialog.Dialog class="handbook" aria-label="Guide" on.close={on.close()}>
    <header>
      <h2>"Reading the page"</h2>
      <button class="small" on.click={on.close()}>"Close"</button>
    </header>
    <p>
      "The gray floor is the delay when nothing is waiting. Above it, the line is the mean of the "
      "probes that came back, and the pale band runs from the fastest to the slowest. Lost probes are "
      "the red ticks. A diamond is a step in the floor, and the dashed line in a traffic lane is the "
      "speed at which that direction's queue starts to fill. A new floor has to hold for five "
      "minutes, not counting any outage, or pause in the recording."
    </p>
    <p>
      "Before any of a rise is placed past the router, the worst rise among the nearby router probes "
      "is taken off it, and a lost router probe hides it. But brief spikes, late or lost, don't hide "
      "a rise that lasts for ten probes. They only count against the probes that went with them. An "
      "episode then gets every label that fits."
    </p>
    <ul class="reasons">
      for cause in Cause.all {
        <li class={cause.name}><b>"{cause.label}. "</b>{meaning(cause)}</li>
      }
    </ul>
    <h2>"Your own recording"</h2>
    <p>"Open or drop a CSV file like this. It never leaves your browser."</p>
    <pre>{log_excerpt}</pre>
    <p>
      "Times can be seconds, times of day or ISO dates with times. Write a lost probe as lost, "
      "timeout, *, 0 or -1. An empty cell means that nothing was sent or measured."
    </p>
    <button on.click={Files.download(File([example_log()], "example.csv"))}>
      "Download an example"
    </button>
    <h2>"Keys"</h2>
    children()
    <p>
      "On the charts, the arrow keys move through time, and comma and period move the readout. "
      "On a plot of delay against speed, the arrows choose a speed, and Enter goes to the worst "
      "delay from there up."
    </p>
  </dialog.Dialog>
}
