# Delay Under Load

A page that sets a home connection's round-trip times against its traffic. It finds the shifting floor
of delay, and explains each rise as wireless trouble, a full upload or download queue, or trouble
farther out. It also gives the delay under each load in figures, and says whether a change helped. It runs
in the browser with no server, and keeps nothing after a reload. It's written in Stet, whose pages are
experimental.

    stet run --watch    # serves the page
    stet test           # runs the tests, some of which need Chromium
    stet prove          # proves the claims

## Using it

It opens on a simulated day. Scroll or pinch to zoom, and drag to move. Choose an episode to have it
explained. Zoom in on a ramp to see how fast its queue filled and how much it held. The two plots under
the timeline show the speed at which delay starts climbing, and point back into it. Where that speed is
known, or typed as a limit, a dashed line marks it in the traffic lane. The guide lists the keys.

To see whether a change helped, bring the first test into view and press **Keep as baseline** in the report
under those plots. Then open the second recording, or move to another stretch of the same one. The report
shows both sides, with a verdict for each kind of load, and can be saved as CSV.

When the trouble is farther out, press **Save note for the provider**, above the table of episodes. It saves
provider.txt, to send to a support desk.

To open your own recording, drop a CSV file on the page (up to 100 MB and 31 days):

    time,router_ms,beyond_ms,up_mbps,down_mbps
    14:06:00,1.9,32.5,19.8,0.4
    14:06:01,2.1,lost,20.1,0.5

Times can be seconds, times of day, or ISO dates with times. Use dates if a pause of over 12 hours crosses
midnight, or comes after the first day. `lost`, `timeout`, `*`, zero and negative numbers are lost probes.
**An empty cell means that nothing was sent,** so each column can have its own pace. If that changes, the
commonest counts. One unreadable cell refuses the file, since skipping it could hide a loss. A file with no
answer from beyond the router is refused too.

## Limits

- **Trouble wholly within a busy spell gets the queue's label alone.** An outage or congestion there can't be
  told from the queue, and its delay counts toward the queue's size. Two minutes of total loss in a
  constant-rate upload read "Upload queue".
- **If a line slows down, the recording can't settle whose rise it is.** A full queue at 20 Mbit/s, straight after
  a longer, clean 50, is Farther out. It's a Route change if the recording ends in it, or the speed goes back up.
  Type the limit to mend both.
- **A short rise under bad Wi-Fi stays unnamed.** Where spikes aren't brief, or near a lost router probe, a rise
  of under ten probes isn't placed. Where they aren't brief, a longer one can also be hidden or measured too
  small. Three spikes in a row that the router's probes miss make a queue measure too large.
- **A rare chance streak passes for a rise.** In 2 of 15 simulated days of nothing but erratic Wi-Fi, five or
  six seconds were labeled Farther out.
- **The gauge needs a climb.** If one direction takes over from the other with no lull, and its delay is no
  higher, only the first has a ramp. Nor has an upload under a fifteenth of the download's speed.
- **Jitter is one figure for the whole recording.** Trouble that lasts for most of the idle time passes for
  jitter, and hides a knee that's no higher. Jitter that grows during a test passes for a climb, and so can
  chance, if only a few probes met the top speed. Jitter of 15 ms or more still makes episodes.
- **Steady trouble that holds for five minutes on an idle line is a floor,** so it's told as steps. If the line was
  never well for a minute at a time, there's no step either.
- **A slow drift upward is shown as steps.** One downward, in moves of under 4 ms, is a single floor at its
  lowest level, and the hours 15 ms above that are a rise.
- **A router that answers nothing is Wireless, and vouches for nothing,** even if all the probes beyond it
  came back.

## How it decides

- The **floor** comes from probes that met little traffic, no transfer that lifted the delay, and no direction
  that was busy by its typed limit. A new level has to differ by 4 ms and hold steady for 5 minutes, not
  counting outages and pauses. If the router was probed only during a rise, that rise is taken off the
  router's floor.
- A level that's **15 ms or more below** the floor beside it needs only a minute and ten probes, again not counting
  outages and pauses. Five slower probes in a row end it, unless they may have met a queue. If it's also above the
  floor on its other side, it has to be steady and free of traffic, or else it's a rise above that one.
- For those, an **outage** is three or more probes in a row lost beyond the router. A **pause** is a wait
  between two of that column's probes that's over 3 seconds, over three times the median of the six waits
  around it, and over three times the wait that one in twenty of the whole log's reach. So a log that probes
  every 30 seconds, singly or a few at a time, still finds its steps.
- A higher level is a **rise,** however long, if it's seen only under traffic and ends when that does. That means
  that all but a few of its probes (under ten) met over 0.5 Mbit/s, and that this fell by over a tenth within
  seven seconds of its end. If the recording ends first, it has to have begun with its traffic in the same way.
- A queue that's right next to a step is measured from the lower floor, unless it's about as deep as the step:
  from 4 ms less to 15 ms more, or to 4 ms more at a typed limit.
- A step is a **Route change** only if what's left after the router's own step is twice the Wi-Fi's scatter,
  which is how far the median router probe was above its floor on the higher side. Traffic also has to be
  recorded both ways for most of the 5 minutes on that side. Without that it's still a step, and still
  Wireless if the router's floor moved.
- An **episode** is a step in the floor, or probes that are lost or 15 ms above it, with no lull over
  20 seconds (or two probes' time, if that's longer). Trouble that fewer than three probes of one kind
  meet is only counted, as a blip.
- Delay is **past the router** only after the worst rise among the 21 router probes around it is taken
  off. If none was within 5 seconds, nothing is placed past the router, nor if one was lost, except between
  brief spikes. Where several share its time, as when times are whole seconds, all of those count, with ten
  more on each side. If over 200 share it, nothing is placed past the router.
- A Wi-Fi **spike** is a router probe that's lost, or 15 ms late or more. Spikes are **brief** if they're at
  most a quarter of those 21 probes, and of the 61 around them. With one among the 61, a probe counts only
  as high as five in a row reached, or ten if over a quarter of the 61 are spikes. In that case, or with one
  among the 21, the row is longer where the router's probes are rarer.
- Brief spikes, late or lost, don't hide a rise that **lasts** for ten slow or lost probes in a row, and
  through ten of the router's. (If that would take over 2,000 probes, no rise has lasted.) A probe's own
  spike is still taken off it, and if its own router probe was lost, it isn't placed at all. Such a probe
  doesn't break a ramp, or the five in a row that Farther out needs. Every spike still counts toward Wireless.
- Between brief spikes that are lost, calm probes are placed too, since ramps and knees start from them.
  That means those under 15 ms above the floor, or above what ten in a row reached.
- A **transfer** is 3 seconds or more in which one direction runs at twice or more the speed on either
  side, with no stall over 4 seconds. A trickle isn't one: that's up to 0.5 Mbit/s, or a hundredth of that
  direction's top speed if that's more. Nor are acknowledgments, meaning anything under a fifteenth of
  the speed the other way.
- A transfer **fills its queue** if a rise past the router takes up three fifths of it, and is absent
  just before and after it. That means from most of the probes 2 to 7 seconds away, or that many entries
  if they're further apart. A side isn't counted if it wasn't recorded, or if a transfer the other way
  took over there. On top of other trouble, the rise has to be twice that trouble and 15 ms more.
- A probe's **traffic** is the heaviest of the five seconds (or entries, if those are rarer) around it. It's
  unrecorded in a gap of over three of those, and over a minute from any entry.
- A direction is **busy** during a transfer that fills its queue, and from nine tenths of its knee, the
  speed from which its median delay is 5 ms or more above the line's jitter. A knee of up to 0.5 Mbit/s counts
  only if that speed was once kept up for ten probes, and its delay is twice the jitter. A typed limit replaces
  both. Delay past the router is a queue if the line was busy, and farther out if it wasn't.
- A **burst** is a speed that was never kept up for over ten seconds. Bursts don't hide a knee among the slower
  speeds, if the slow probes from that knee up are five times as many as the bursts' fast ones.
- The line's **jitter** is its median delay past the router at up to 0.5 Mbit/s, or half a direction's top speed
  if that's less. If it was hardly ever that slow, its slowest speeds count. It's used only for the knee. The
  floor is still the fastest probe of its level, and Added and Least rise are measured from that.
- An episode that fits no cause says **Can't tell**.
- A **spell** is where one of an episode's labels is painted, and the summary adds the spells up. It goes
  on through a lull, but stops at a slow or lost probe that the Wi-Fi could account for. Farther out also
  stops while the line is busy, or its traffic wasn't recorded. A queue goes on through lost probes, and
  those that a lost router probe hides, if its direction stays busy.
- A queue's **size** is its peak delay times the median speed near that peak. Its **rate** is fitted to the
  climb, without lone spikes, up to where that first levels off above half way. If a lost router probe hid
  where the climb began or ended, the fit stops short of that end.
- Both stop where the other direction **took over,** as in a speed test. That's where new traffic began the other
  way, and this direction's fell to under half. Acknowledgments are never measured.

The knee is an inference. If a line was never filled, and its heaviest traffic happened to meet trouble
farther out, that looks like a queue. So does trouble farther out that happens to take up most of one
transfer and no more. A queue that's full for less of its transfer, or is filled by traffic that isn't a
transfer by the rule above, is found only by the knee. Type the real limits under Thresholds, where an
episode's 15 ms, the **Least rise,** can be changed too. That doesn't move the floor, but a typed limit can.
A direction's plot says that it **had no load** if it has no transfer and no knee, and its line of medians goes
no further than a trickle.

## The report

- Each probe in view is in one **row**, by the traffic that it met: Upload, Download, Both ways, Light if
  neither direction was loaded, or Unrecorded if either wasn't recorded. A router probe goes by its own time.
- A direction is **loaded** wherever it's busy. Unless its limit is typed, it's also loaded from three quarters
  of the speed of the whole recording's fastest transfer that way, though not by acknowledgments.
- A **percentile** is the least delay within which that share of the probes came back. If too many were lost
  to reach it, it says "lost", which is more than any delay, and the same as another "lost".
- **Added** is the median rise of the probes beyond the router, each above its own floor. There's none if the
  whole recording has no answer from beyond in Light, since its floor was never seen.
- A row's **speeds** are the medians of the traffic that its probes beyond the router met. It names
  **Wireless** or **Farther out** if that's painted over a tenth or more of those probes.
- The **baseline** is the report as it was kept. Nothing changes it until it's replaced or forgotten.
- A loaded row's **verdict** is Can't compare if either side has under ten probes beyond the router, or no
  Added, or if a loaded direction's speed on one side is under four fifths of the other's. The first of those
  that applies is the reason given.
- Otherwise **delay changed** if Added differs by at least 5 ms, and at least a tenth of the larger. **Loss
  changed** if the shares lost beyond the router differ by at least two percentage points, and the worse side
  lost three or more. It's Better or Worse if all that changed went that way, Mixed if they disagree, and Same
  if neither changed.
- A loaded row's **card** has Added, the share lost and the 95th percentile beyond the router, for each side. If
  the row can't be compared, or has no Added, it says why instead.
- The **plot** has the share of a row's probes beyond the router that came back within each delay. Losses keep
  a curve short of 100%.
- The report catches up with the view once that has been still for 150 ms, so that dragging stays smooth.
  Keeping or saving it takes the view as it is at that moment.
- The **CSV** has a line for each side of each row, with the verdict on the line of the side in view.

Its limits:

- **A line that was never filled counts as loaded at its heaviest transfer,** even if that's only a film. And one
  short burst far above the line's usual speed can leave a test that added no delay in Light. Type the real
  limit to mend either.
- **An upload under a fifteenth of the download's speed passes for acknowledgments,** so on a very lopsided line
  a test of both ways is in Download, unless the upload was busy.
- **A speed is the heaviest of five seconds,** as all of a probe's traffic is, so a shorter stall doesn't lower
  it. For the same reason, a test's row has two seconds of probes from either side of it, or more where probes
  or speeds are recorded less often than that.
- **Added includes Wi-Fi trouble and trouble farther out.** The row names them, but the verdict doesn't allow
  for them. Nor does it look at the 95th percentile, or at the floor itself. Farther out is never painted
  while the line is busy, so it can't be named for a queue that was full throughout.

## The note for the provider

    Trouble on your network, from evening.csv, 00:00:00 to 01:13:59
    00:10:00: your network added up to 60.0 ms for 2 min. Probes lost: 0.
    00:34:00: your network answered nothing for 3 min. Probes lost: 180.
    00:59:00: your route changed, by +25.0 ms.
    In all: 5 min of trouble. Probes lost: 180. Route changes: 1.

- It's about the whole recording under the current thresholds, whatever is in view and however the table is
  sorted. Each episode labeled Farther out or Route change has one line, in order of the lines' times. With no
  such episode, the button is disabled.
- The **totals** are the sums of the lines, before any rounding.
- **A line has just the provider's part of its episode,** since a rise at the router is never blamed on the
  provider, and nor is a full queue. If the router's probes stayed at their floor and the line was recorded as
  idle, its figures are the table's. Otherwise they can be smaller, if only by the router's jitter.
- So a **rise** begins at the first probe that speaks for Farther out, and lasts as long as that's painted, as
  in the summary. Its height is the most delay past the router in that time, and its losses are those that
  speak for Farther out.
- If that height would be under Least rise, it says that the network **dropped probes.** If nothing came back
  between the losses, it says that the network **answered nothing,** and such an episode has no height in the
  table. A prompt answer at an outage's edge doesn't count, so it doesn't matter if the times wobble.
- A **step** is how far the floor moved, less the router's own step.
- An episode's **other labels** end its line, as in "Our own trouble is left out: Wireless, Upload queue."

## The rules, and how they're checked

Here "slow" means 15 ms above the floor, or the threshold that's set. A line is "idle" if its traffic was
recorded and neither direction was busy. Three gaps apply to all of these rules:

- **Finding the floors is only tested.** Every rise is measured from them. A floor that's too high hides
  trouble, and can make a worse test Better.
- **Finding when a queue was full is only tested.** A queue that's missed can be called Farther out or a
  Route change, and so reach the note.
- **What the page draws is only tested,** by reading back its figures, lists and drawings. The proofs stop at
  the values behind those, and say nothing about a run that panics.

REVIEWS.md has the cases that are known to go wrong.

**A rise already present at the router is never blamed on the provider.**
- Proved: each probe is measured from the floors of its own time, and the worst rise among the 21 router
  probes around it is taken off. Just that much is taken off if the 61 around it have no spike. If none of the
  21 was lost, a probe is left unplaced only where the rule above says so.
- Proved: the one exception is brief spikes, late or lost. They're overlooked only if they're at most a quarter
  of those 21 probes and of those 61. The router probe that was sent nearest is never overlooked.
- Proved: delay is seen through brief spikes only as high as ten probes in a row reached, or as three did if
  ten were 15 ms up. A loss is seen through them only among ten in a row that were lost or 15 ms up. Near a lost
  router probe, only those and calm probes are placed.
- Proved: near any other spike, one late or lost probe isn't enough. One that's 15 ms up counts no higher than
  five in a row reached, and a loss counts only among five in a row that were lost or 15 ms up.
- Proved: a rise is judged from exactly the probes of its episode's time. It gets a label other than
  Wireless only if three of them were slow even with the router's part taken off, or were lost while the
  router was prompt. A step gets no such label if the router's floor moved as far.
- Proved, in mixed episodes too: Farther out is never painted over a slow or lost probe that the Wi-Fi
  could account for. Nor is a queue, except through the lost probes that "spell" allows above.
- Proved: a cause's time in the summary is the time that it's painted, with no moment counted twice. A
  chart's column has a cause exactly if one of its spells reaches into it.
- Only tested: the allowance for the Wi-Fi's scatter, asking for more probes in a row under worse Wi-Fi or
  rarer router probes, that a rise near spikes is found at all, measuring the router's probes for the Wireless
  label, and how far a spell runs between probes. Wi-Fi trouble that the router's probes miss can't be seen,
  so it can pass for the provider's.

**Lost probes are counted exactly, and never averaged in as zero.**
- Proved: a file that opens has as many probes in each column as it has cells that aren't empty, and as
  many losses as cells that say so. Those are the counts for the whole recording. This takes the cells
  from Stet's csv library, and numbers from its `to_float`.
- Proved: each probe beyond the router gets exactly one reading, which is lost just if the probe was.
  There are no readings if none came back, and such a file is refused.
- Proved: a view, an episode's row in the table and each column of a chart count exactly the losses of
  their own time. A column is marked just if it has one.
- Proved: a mean is over the answers alone, and there's none if there were no answers. No point of a
  delay line is at zero, and a round trip of zero can't be stored, which is checked at run time.
- Only tested: that a good file opens, that each probe has its own row's time and round trip, and
  reading the speeds.

**An episode that fits several causes is labeled with all of them.**
- Proved: an episode's labels are exactly the causes that pass their own test. More probes in a rise never
  take a label away, though a longer recording can, by moving a floor or a knee.
- Proved: each label of a rise is painted at every probe that speaks for it, unless a probe of the very
  same time stops its spell. Nothing is painted outside an episode that has its label.
- Only tested: that each cause's test is the right one, that episodes are found at all and where they
  begin and end, and that the page shows every label.

**A typed limit alone decides when its direction is busy, and a full queue isn't also Farther out.**
- Proved: under a typed limit, a direction is busy exactly when its traffic is nine tenths of that or
  more. With none, it's busy exactly from nine tenths of its knee, and within two seconds (or entries) of
  a transfer that fills its queue, wherever its traffic was recorded.
- Proved: no probe of such a transfer counts toward Farther out, or is painted as that, unless a limit is
  typed for its direction. Other probes of the same episode can still earn that label.
- Only tested: which traffic a probe met, and finding the transfers.

**Delay that's met only while a direction is busy by its typed limit never raises the floor, or makes a Route
change.**
- Only tested, on generated recordings whose true floor is known. So is the rule for a level that's seen only
  under traffic.

**The floor is never 15 ms or more above a level that an idle line held for a minute and ten probes.**
- Only tested, on generated recordings of several levels, at paces from a probe a second to one in 30 s.

**Traffic is never called too light to fill a queue when the rise came and went with a transfer.**
- Only tested. It holds under a typed limit too, and for a rise that's too ragged to be labeled a queue.

**A Route change needs recorded traffic, and an outage or a pause doesn't make a floor.**
- Only tested, on generated recordings with holes in their traffic, outages and pauses.

**Every probe in view is in exactly one row of the report, and a lost one is never taken for a fast one.**
- Proved: the rows' counts of probes and of losses add up to those of the time in view, both beyond the router
  and to it. Each row has the round trips of just the probes that belong in it.
- Proved: given the traffic that a probe met, and the transfers and knees that were found, its row is the one
  that the rule above gives.
- Proved: a percentile is the least delay within which that share of all the probes sent came back, and is
  "lost" exactly if too few did. Where there's an Added, it's that median of the row's rises.
- Only tested: which traffic a probe met, the speeds, when there's no Added, naming Wireless or Farther out,
  and the plot's curves. The rows are compared with a plain scan of generated recordings.

**Better is never said of a test that carried less traffic, lost more probes or added more delay.**
- Proved, going by the two rows' speeds, losses and Added: Better is never said if one of those got worse by
  its margin under "The report". A smaller slip is allowed, and so is any change in the 95th percentile.
- Proved: each verdict is given exactly when its rule says so. Swapping the sides swaps Better and Worse, and
  changes no other verdict.
- Only tested: which reason Can't compare gives, that the baseline stays as it was kept, the cards and the CSV.

**The note has one line for each of the provider's episodes, and none of the home's trouble.**
- Proved: each episode labeled Farther out or Route change has the figures for exactly one line, and no other
  episode has any. They're in order of time, the totals are their exact sums, and each has its episode's
  other labels.
- Proved: a rise begins at the first probe that speaks for Farther out, counts just the losses that do, and
  lasts as long as that's painted. That can be much less than the whole outage, as when the router is
  seldom probed.
- Proved: a rise's height is never under Least rise, so **the note never says "added up to" of less.** It's what
  one of its probes met on an idle line with the router's part taken off. No probe that speaks for Farther out
  met more.
- Proved: a rise has no height just if every probe that speaks for Farther out was lost. It then dropped probes
  if an answer came between two of those in one spell, and otherwise answered nothing.
- Proved: a step is how far the floor moved, less the router's part. That part is at least as much as the
  router's own floor moved the same way.
- Only tested: writing those figures as lines of text, that the total time is the summary's, the button, and
  that an outage has no height in the table.
  That the figures are the table's is tested only on an idle line, with a quiet router that's probed each second.

Transfers, knees and ramps are tested against hand-worked cases, queues planted in generated recordings (also
with jitter, bursts and speed tests), and a simulated line whose queues are known. Episodes are compared with a
plain scan of generated recordings.

## The code

In site/src, rules/ has the analysis and its claims, files/ reads and writes CSV and writes the note,
samples/ simulates a line, and chart/ makes outlines. None of those has vars or views. The state is in session,
viewport, selection, gauging, reporting and opening, and views/ draws it.

What the main claims mean is defined apart from the code that they judge, in rules/fair_reading.stet,
rules/fair_spells.stet and files/log_cells.stet. The harms are stated in rules/proofs/, in survey.stet,
figures.stet, verdict.stet and complaints.stet.

It uses Stet's look, data_table, gestures, uploads, icons, dialog, menus, tabs and shortcuts. These were left:
- extra/zoomable magnifies a picture, where the timeline has to be summed up again at each zoom.
- range_slider has no way to drag a whole range, which is what the overview strip is for.
- tooltips belong to an element, where the readout follows the pointer.
- toasts sit in a corner for a moment, where a file's refusal stays at the top until another opens.
- tabs in the gauge would have one tab nearly always, so that uses the look's segmented buttons when it needs two.
