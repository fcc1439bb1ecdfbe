# Delay Under Load

A page that sets a home connection's round-trip times against its traffic. It finds the shifting floor
of delay, and explains each rise as wireless trouble, a full upload or download queue, or trouble
farther out. It runs in the browser with no server, and keeps nothing after a reload. It's written in
Stet, whose pages are experimental.

    stet run --watch    # serves the page
    stet test           # runs the tests, some of which need Chromium
    stet prove          # proves the claims

## Using it

It opens on a simulated day. Scroll or pinch to zoom, and drag to move. Choose an episode to have it
explained. Zoom in on a ramp to see how fast its queue filled and how much it held. The two plots under
the timeline show the speed at which delay starts climbing, and point back into it. Where that speed is
known, or typed as a limit, a dashed line marks it in the traffic lane.

To open your own recording, drop a CSV file on the page (up to 100 MB and 31 days):

    time,router_ms,beyond_ms,up_mbps,down_mbps
    14:06:00,1.9,32.5,19.8,0.4
    14:06:01,2.1,lost,20.1,0.5

Times can be seconds, times of day, or ISO dates with times. `lost`, `timeout`, `*`, zero and negative
numbers are lost probes. **An empty cell means that nothing was sent,** so each column can have its own
pace. One unreadable cell refuses the file, since skipping it could hide a loss. A file with no answer from
beyond the router is refused too.

## How it decides

- The **floor** comes from probes that met little traffic, and no transfer that lifted the delay. A new
  level has to differ by 4 ms and hold steady for 5 minutes.
- An **episode** is a step in the floor, or probes that are lost or 15 ms above it, with no lull over
  20 seconds (or two probes' time, if that's longer). Trouble that fewer than three probes of one kind
  meet is only counted, as a blip.
- Delay is **past the router** only after the worst rise among the 21 router probes around it is taken
  off. If one of those was lost, or none was within 5 seconds, nothing is placed past the router.
- Brief Wi-Fi **spikes**, which are router probes 15 ms late or more, aren't taken off a rise that lasts
  for ten slow or lost probes in a row (and ten of the router's, if those are rarer). A probe's own spike
  is still taken off it. Spikes are brief if they're at most a quarter of those 21 probes, and of the 61
  around them. So a shorter rise, or one under worse Wi-Fi, can still be hidden or measured too small.
  And three spikes in a row that the router's probes miss make a queue measure too large.
- A **transfer** is 3 seconds or more in which one direction runs at twice or more the speed on either
  side, with no stall over 4 seconds. A trickle isn't one: that's up to 0.5 Mbit/s, or a hundredth of that
  direction's top speed if that's more. Nor are acknowledgments, meaning anything under a fifteenth of
  the speed the other way.
- A transfer **fills its queue** if a rise past the router takes up three fifths of it, and is absent
  just before and after it. That means from most of the probes 2 to 7 seconds away, or that many entries
  if they're further apart. A side isn't counted if it wasn't recorded, or if a transfer the other way
  took over there. On top of other trouble, the rise has to be twice that trouble and 15 ms more.
- A direction is **busy** during a transfer that fills its queue, and from nine tenths of its knee, the
  speed from which its median delay is 5 ms or more. A typed limit replaces both. Delay past the router
  is a queue if the line was busy, and farther out if it wasn't.
- An episode that fits no cause says **Can't tell**.

The knee is an inference. If a line was never filled, and its heaviest traffic happened to meet trouble
farther out, that looks like a queue. So does trouble farther out that happens to take up most of one
transfer and no more. A queue that's full for less of its transfer, or is filled by traffic that isn't a
transfer by the rule above, is found only by the knee. Type the real limits under Thresholds, where the
15 ms can be changed too. Trouble farther out that falls wholly within a busy spell can't be told from
the queue.

## The rules, and how they're checked

**A rise already present at the router is never blamed on the provider.**
- Proved: the delay placed past the router is at most the probe's rise less the rise of each router
  probe around it, and nothing is placed there if there were none or one was lost. Brief spikes are the
  one exception.
- Proved: spikes are overlooked only if they're at most a quarter of those probes, and never the one
  that was sent nearest. The delay that this uncovers is no higher than ten probes in a row reached, or
  than three did if the ten were all 15 ms up.
- Proved: if the router accounts for every probe of an episode, or for the whole of a step in the
  floor, or can't vouch for them, then the episode has no label but Wireless.
- Only tested: finding the floors that rises are measured from, picking the probes that are compared, the
  count among the 61, placing losses between spikes, that a rise between spikes is found at all, and
  measuring the router's part of a step. Wi-Fi trouble that the router's probes miss can't be seen, so by
  rare chance it passes for a rise.

**Lost probes are counted exactly, and never averaged in as zero.**
- Proved: a tally's losses are exactly the lost probes that it was given. Its mean is over the answers
  alone, and there's no mean if there were no answers. A chart's columns hold exactly the losses in
  their span. A round trip of zero can't be stored.
- Only tested: reading the file, picking the probes of a view or an episode, and drawing them.

**An episode that fits several causes is labeled with all of them.**
- Proved: an episode's labels are exactly the causes that pass their own test, and adding later probes
  to a rise never takes a label away.
- Only tested: that each cause's test is the right one, where episodes begin and end, and that the
  page shows every label.

**Traffic is never called too light to fill a queue when the rise came and went with a transfer.**
- Only tested. It holds under a typed limit too, and for a rise that's too ragged to be labeled a queue.

Transfers, knees and ramps are only tested, against hand-worked cases, queues planted in generated
recordings, and a simulated line whose queues are known.
The page tests read back the figures, lists and drawings.

## The code

In site/src, rules/ has the analysis and its claims, files/ reads and writes CSV, samples/ simulates a
line, and chart/ makes outlines. None of those has vars or views. The state is in session, viewport,
selection, gauging and opening, and views/ draws it.

It uses Stet's look, data_table, gestures, uploads, icons, dialog, menus and shortcuts. These were left:
- extra/zoomable magnifies a picture, where the timeline has to be summed up again at each zoom.
- range_slider has no way to drag a whole range, which is what the overview strip is for.
- tooltips belong to an element, where the readout follows the pointer.
- toasts sit in a corner for a moment, where a file's refusal stays at the top until another opens.
- tabs would have one tab nearly always, so the gauge uses the look's segmented buttons when it needs two.
