# Delay Under Load

This page shows why a home connection was slow. You give it a recording of small timing probes, some sent to
the router and some beyond it, along with the upload and download speeds. It puts each rise in delay down to
the Wi-Fi, a full upload or download queue, or trouble farther out, and it estimates how much a full queue
holds. It runs in the browser with no server, and keeps nothing after a reload.

## Find a queue and its size

1. Run `stet run --watch` in this folder, and open http://127.0.0.1:8080. The page starts on a simulated day.
2. Save these lines as upload.csv.

       time,router_ms,beyond_ms,up_mbps,down_mbps
       14:00:00,2,20,0,0
       14:00:01,2,20,0,0
       14:00:02,2,20,0,0
       14:00:03,2,70,20,0
       14:00:04,2,120,20,0
       14:00:05,2,170,20,0
       14:00:06,2,220,20,0
       14:00:07,2,270,20,0
       14:00:08,2,270,20,0
       14:00:09,2,lost,20,0
       14:00:10,2,270,20,0
       14:00:11,2,270,20,0
       14:00:12,2,20,0,0
       14:00:13,2,20,0,0

3. Press **Open a recording** and choose that file, or drop it on the page.
4. The table at the bottom lists one **Upload queue**. It began at 14:00:03, lasted 9 s, added 250 ms and lost
   one probe.
5. The panel headed Upload queue says that it holds about **625 kB**, which is 250 ms × 20.0 Mbit/s, and that
   it filled at 50.0 ms/s. In a recording of over 20 minutes, press **Measure the upload queue** to get there.

Each row of that table is an episode of trouble, with a label for each cause, and the timeline is painted where
each cause was at work. Choose a row to have it explained, scroll or pinch to zoom, and drag to move. The two
plots under the timeline show the speed at which delay starts climbing. The page's guide lists the keys.

To see whether a change helped, bring the first test into view and press **Keep as baseline**. Then open the
second recording, or move to another stretch of the same one, and the report compares the two. When the trouble
is farther out, **Save note for the provider** saves a text for a support desk. Read the [limits](#limits)
before you send it.

## What is proved, and what is only tested

`stet prove` proves the following for every recording.

- **Lost probes are counted exactly, and are never averaged in as zero.** A file that opens has a probe for each
  probe cell that isn't empty, and a loss for each that says so. The view, the table and each column of a chart
  count just the losses of their own time, and a mean is over the answers alone. This trusts Stet's own reading
  of CSV and of numbers.
- **A rise that the router's probes met isn't blamed on the provider.** What the nearby router probes met is
  taken off first, apart from the brief spikes that the rules below overlook. A rise gets a label other than
  Wireless only if three probes were still slow, or were lost while the router was prompt. Farther out is never
  painted over a slow or lost probe that the Wi-Fi could account for.
- **Each episode gets every label whose test it passes,** and no other. A rise is judged from just the
  probes of its own time. A label is painted only within its episode, and the summary adds up just the time that
  is painted.
- **A probe isn't put farther out while the line counts as full.** If you type a direction's limit, that alone
  decides when it does.
- **Each probe in view is in exactly one row of the report,** and the percentiles count a lost probe as slower
  than any answer.
- **Each verdict follows its rule.** Better is never said if the row's speed, its share of losses or its median
  added delay got worse by the margins below. Swapping the two sides swaps Better and Worse.
- **The note has the figures for one line for each episode labeled Farther out or Route change,** in order and
  with exact totals. They leave out what the router's probes met, and the note never says "added up to" of a
  delay that is too small to count as a rise.

`stet test` checks the rest, on cases worked by hand, generated recordings and a simulated line. Some of the
tests need Chromium. These things are only tested.

- **Finding the floor,** which is the delay when nothing is waiting. Every rise is measured from it, so a wrong
  floor can hide trouble or make a worse test Better. The tests check that delay met only at a typed limit never
  raises it, and that it is never 15 ms above a delay that an idle line held for a minute and ten probes.
- **Finding when a queue was full, and measuring it.** A queue that is missed can be blamed on the provider.
- **Finding the episodes,** the traffic that each probe met, and whether each label's test is the right one.
- **The finer allowances for bad Wi-Fi,** such as its scatter and the longer rows of probes that it calls for.
- **Reading a file's times, delays and speeds,** and that a good file opens.
- **All that the page draws and saves,** including the report's speeds and the note's wording. The proofs stop at
  the values behind those, and say nothing about a run that crashes.

## The rules

### The file

A recording is a CSV file with the five columns of the example. Times can be seconds, times of day, or ISO dates
with times. `lost`, `timeout`, `*`, zero and negative numbers are lost probes. An empty cell means that nothing
was sent or measured. A column's **pace** is its commonest time between entries.

A file is refused if it is over 100 MB or 31 days, or has no answer from beyond the router. One unreadable cell
refuses it too, since skipping that could hide a loss.

### Traffic

- A probe's **traffic** is the heaviest of the five seconds around it, or five entries if those are rarer. It is
  unrecorded in a gap of over three of those, or over a minute from any entry.
- A **trickle** is up to 0.5 Mbit/s, or a hundredth of that direction's top speed if that's more.
  **Acknowledgments** are anything under a fifteenth of the speed the other way.
- A **transfer** is 3 seconds or more in which one direction runs at twice or more the speed on either side, with
  no stall over 4 seconds. Trickles and acknowledgments aren't transfers.
- A **typed limit** is the speed at which you say that a direction's queue fills, under Thresholds. Traffic is at
  the limit from nine tenths of that.

### The floor

A **level** is a delay that the line kept to for a while, going by its fastest probe. The **floor** is made of the
levels that count, and the router has one of its own. A **rise** is delay above the floor, and a **step** is a move
from one of its levels to the next.

- An **outage** is three or more probes in a row lost beyond the router. A **pause** is a wait between two probes
  beyond it that is over 3 seconds, over three times the median of the six waits around it, and over three times
  the wait that one in twenty of the log's reach. Neither counts toward the times below.
- Levels come from probes that met little traffic, no transfer that lifted the delay, and no traffic at a typed
  limit. They are taken in blocks of 20. A block is **steady** if its median is above its fastest probe by no more
  than 1 ms plus twice what is usual for the line.
- A new level has to differ by 4 ms, with 5 minutes from its first steady block to its last.
- A level that is 15 ms or more below the floor beside it needs only a minute and ten probes. Five slower probes
  in a row end it, unless they may have met a queue. If it is also above the floor on its other side, it has to
  be steady and free of traffic, or else it is a rise above that one.
- A higher level is a rise, however long, if it is seen only under traffic and ends when that does. All but a
  few of its probes (under ten) must have met over 0.5 Mbit/s, which fell by over a tenth within seven seconds of
  its end. If the recording ends first, it has to have begun with its traffic in the same way.
- A queue right next to a step is measured from the lower floor, unless it is about as deep as the step: from
  4 ms less to 15 ms more, or to 4 ms more at a typed limit.
- If the router was probed only during a rise, that rise is taken off the router's floor.

### Placing a rise

A probe is **slow** if its rise is at least the **Least rise**. That is 15 ms unless you change it under
Thresholds, which doesn't move the floor. A **spike** is a router probe that is lost, or is 15 ms late or more.

- Delay is **past the router** only after the worst rise among the 21 router probes around it is taken off.
  Nothing is placed there if none was within 5 seconds, or if one was lost, except as below. Router probes that
  share its time all count, with ten more on each side. If over 200 share it, nothing is placed.
- Spikes are **brief** if they are at most a quarter of those 21 probes, and of the 61 around them.
- With a spike among the 61, a probe counts only as high as five in a row reached, or ten if over a quarter of
  the 61 are spikes. In that case, or with a spike among the 21, the row is longer where the router's probes are
  rarer.
- Brief spikes don't hide a rise that lasts for ten probes in a row that are lost or 15 ms up, and through ten of
  the router's, unless that would take over 2,000 probes. It then counts as high as three in a row reached.
- A probe's own spike is always taken off it, and if its own router probe was lost, it isn't placed. Such a probe
  doesn't break a queue's climb, or the five in a row that Farther out needs.
- Between brief spikes that are lost, calm probes are placed too. Those are under 15 ms above the floor, or above
  what ten in a row reached.

### Full queues

- The line's **jitter** is its median delay past the router at up to 0.5 Mbit/s, or half a direction's top speed
  if that's less. If it was hardly ever that slow, its slowest speeds count. Only the next rule uses it.
- A direction's speeds are split into 40 bands, and a band climbs if its median delay is 5 ms or more above the
  jitter. The **knee** is the turn from flat to climbing that most of the faster bands agree with. One of up to
  0.5 Mbit/s counts only if ten probes in a row met that speed, and its delay is twice the jitter.
- A **burst** is a speed that never held for over ten seconds. Bursts don't hide a knee among the slower speeds,
  if the delayed probes from that knee up are five times as many as the bursts' prompt ones.
- A transfer **fills its queue** if a rise past the router takes up three fifths of it, and is absent from most
  of the probes 2 to 7 seconds (or entries) before and after it. A side isn't counted if it wasn't recorded, or
  if new traffic began the other way there. On top of other trouble, the rise has to be twice that trouble and
  the Least rise more.
- A direction is **busy** from nine tenths of its knee, and within two seconds (or entries) of a transfer that
  fills its queue. A typed limit replaces both. A dashed line in the traffic lane marks the knee or the limit.
  The line is **idle** if its traffic was recorded and neither direction was busy.
- A plot says that its direction **had no load** if that has no transfer and no knee, and its line of medians goes
  no further than a trickle.
- A queue's **size** is its peak delay times the median speed near that peak. Its **rate** is fitted to the climb,
  without lone late probes, up to where that first levels off above half way. If a lost router probe hid an end
  of the climb, the fit stops short of it.
- Both stop where the other direction took over, as in a speed test. That is where new traffic began the other
  way, and this direction's fell to under half. Acknowledgments are never measured.

### Episodes and their labels

An **episode** is a step, or a run of slow or lost probes with no lull over 20 seconds (or two probes' time, if
that's longer). A run that fewer than three probes of one kind meet is only counted, as a **blip**.

- A rise is **Wireless** if three router probes were slow or lost. It is an **Upload queue** or a **Download
  queue** if three probes were slow or lost past the router while that direction was busy. It is **Farther out**
  if five in a row were, on an idle line. An episode that passes no test says **Can't tell**.
- A step is Wireless if the router's delay moved with it. It is a **Route change** only if what's left is twice
  the Wi-Fi's scatter, which is how far the median router probe was above its floor on the higher side. Traffic
  also has to be recorded both ways for most of the 5 minutes on that side.
- A label is **painted** where its cause was at work. The paint goes on through a lull, but stops at a slow or
  lost probe that the Wi-Fi could account for. Farther out also stops while the line isn't idle. A queue goes on
  through lost probes, and those that a lost router probe hides, if its direction stays busy.
- If nothing came back during a rise, it has no height in the table. A prompt answer at its edge doesn't count.
- Traffic is never called too light to fill a queue when the rise came and went with a transfer.

### The report

- A direction is **loaded** wherever it is busy. Unless its limit is typed, it is also loaded from three quarters
  of the speed of the recording's fastest transfer that way, though not by acknowledgments.
- Each probe in view is in one **row**, by the traffic of its own time: Upload, Download, Both ways, Light if
  neither direction was loaded, or Unrecorded if either wasn't recorded.
- A **percentile** is the least delay within which that share of the probes came back. If too many were lost to
  reach it, it says "lost", which is more than any delay and the same as another "lost".
- **Added** is the median rise beyond the router, above each probe's own floor. There is none unless the
  recording has an answer from beyond in Light.
- A row's speeds are the medians of the traffic that its probes beyond the router met. It names Wireless or
  Farther out if that is painted over a tenth or more of those probes.
- The **baseline** is the report as it was kept, and stays so until it is replaced or forgotten.
- A loaded row's **verdict** is Can't compare if either side has under ten probes beyond the router, or no Added,
  or a loaded direction's speed under four fifths of the other side's. The first that applies is the reason given.
- Otherwise delay changed if Added differs by at least 5 ms, and at least a tenth of the larger. Loss changed if
  the shares lost beyond the router differ by at least two percentage points, and the worse side lost three or
  more. The verdict is Better or Worse if all that changed went that way, Mixed if they disagree, and else Same.
- A loaded row's card has each side's Added, share lost and 95th percentile beyond the router, or else says why it
  can't. The plot has the share of a row's probes beyond the router that came back within each delay.
- The report catches up once the view has been still for 150 ms, or when it is kept or saved. Its CSV has a line
  for each side of each row, with the verdict on the side in view.

### The note for the provider

    Trouble on your network, from evening.csv, 00:00:00 to 01:13:59
    00:10:00: your network added up to 60.0 ms for 2 min. Probes lost: 0.
    00:34:00: your network answered nothing for 3 min. Probes lost: 180.
    00:59:00: your route changed, by +25.0 ms.
    In all: 5 min of trouble. Probes lost: 180. Route changes: 1.

- It covers the whole recording under the current thresholds, whatever is in view. Each episode labeled Farther
  out or Route change has a line, in order of time, and the totals are added up before rounding. With no such
  episode, the button is disabled.
- A line has only the part that was placed farther out, so its figures can be smaller than the table's. The
  episode's other labels end it, as in "Our own trouble is left out: Wireless, Upload queue."
- A rise goes by its probes that were slow or lost past the router on an idle line. It begins at the first, counts
  their losses, and lasts as long as Farther out is painted. Its height is the most that one met past the router.
- If they were all lost, it says that the network **dropped probes**, or **answered nothing** if no answer came
  between them.
- A step is how far the floor moved, less the router's own step.

## Limits

The page is known to go wrong in these cases. It does best with every column recorded about once a second.

### Recordings

- If the router is probed seldom, the note gives only a part of an outage and doesn't say so: 66 lost of 180, with
  a router probe every 30 s. The table has the full count.
- If the two probe columns have different paces, the time under Wireless can be far too short or too long, and the
  report may not name it. Send both probes at the same pace.
- If probes go a few at a time, over 20 s apart, a long outage becomes blips or many short episodes. Space them
  evenly.
- With speeds recorded only every five minutes, a queue can be timed and measured wrongly: 0.7 kB for one of
  625 kB. Record them every few seconds.
- A router that is logged as 0 ms counts as lost, so log its decimals. One that answers nothing makes the whole
  file Wireless, even if every probe beyond it came back.
- Times of day can land on the wrong day, with no warning, after a pause of over 23 hours, or one of over 12 that
  crosses midnight or follows the first day. Use dates.
- When the clocks go back, times with no zone put two hours on top of each other, and an outage in one becomes
  Can't tell. Give each time its zone.
- A month takes most of a minute to open, and seconds for each key of a typed limit. Opening a second file near
  100 MB can crash the tab and lose the baseline, so save the report first, or use shorter files.

### The floor and its steps

- Steady trouble that holds for five minutes on an idle line is a floor, so it is told as steps. If the line was
  never well for a minute at a time, there is no step either.
- A level that is steady for only a minute or so, split between the two ends of a long rise, can become a floor.
  That makes two false route changes, and the rise is measured too small.
- A single probe that is 4 ms faster than usual can make two false route changes in a slow log. One every few
  minutes can hide a real change, which is then told as a long rise.
- A slow drift upward is shown as steps. One downward, in moves of under 4 ms, is a single floor at its lowest
  level, so the note can blame the provider for the hours before the line got better.
- Wi-Fi trouble that comes with a route change, or just after it, can make the step Wireless alone, with no note.
- The floor is the luckiest probe, so a few milliseconds of steady jitter can make hundreds of episodes, or a whole
  day of Farther out. Raise the Least rise.

### Queues

- Whether a queue was full is an inference. Trouble farther out looks like one if it meets the heaviest traffic of
  a line that was never filled, or takes up most of one transfer and no more. Type the real limits.
- A queue that doesn't fill its transfer is found only by the knee. If that misses it, the note blames the provider
  with no word of doubt. Type the limit.
- If a line slows down, a full queue at 20 Mbit/s straight after a longer, clean 50 is Farther out. It is a Route
  change if the recording ends in it, or the speed goes back up. Type the limit.
- The part-seconds in which uploads begin can pull the knee far too low. The provider's trouble then passes for a
  queue, and Added can be 0.0 ms. Type the limit.
- If both directions run at once, one's queue can be given to the other as well. Type both limits.
- Jitter is one figure for the whole recording. Trouble that lasts for most of the idle time passes for it, and
  hides a knee that is no higher. Jitter that grows during a test passes for a climb, and so can chance if few
  probes met the top speed.
- Trouble wholly within a busy time gets the queue's label alone, and its delay counts toward the queue's size.
  Even two minutes of total loss there stay out of the note.
- The last seconds of a very deep queue's draining can be labeled Farther out and reach the note, even with its
  limit typed. Delete that line.
- If one direction takes over from the other with no lull, and its delay is no higher, only the first can be
  measured. Leave an idle second between them. An upload under a fifteenth of the download's speed can't be
  measured either.
- Two late probes in a row can double a queue's size, and make its rate far too slow. Move the view so that it has
  the climb without them.
- The Measure button can show only the first peak of a queue that later goes higher. Zoom out to take in the rest.

### Wi-Fi and losses

- Wi-Fi trouble that the router's probes miss can pass for the provider's. In 2 of 15 simulated days of erratic
  Wi-Fi, five or six seconds did. So do the edges of a cut-off in which the router's pinger writes nothing, so
  have it write `lost`.
- Where spikes aren't brief, or near a lost router probe, a rise of under ten probes isn't placed. Where they
  aren't brief, a longer one can also be hidden or measured too small.
- Random loss of one probe in ten beyond the router is Can't tell, and makes no note. Even one in three can be left
  out, so take such losses from the table.
- The note can overstate. Five slow seconds and then a loss every 20 s for an hour read "added up to 60.0 ms
  for 1 h".
- Two outages within 20 s of each other are one episode, with a height of +0.0 ms and one line in the note.
- "Nothing came back from beyond the router" is also said of Wi-Fi trouble during which nothing was sent there.

### Comparing two tests

- A line that was never filled counts as loaded at its heaviest transfer, even if that is only a film. One short
  burst can also leave a test that added no delay in Light. Type the real limit to mend either.
- A stepped test's clean steps can share a row with its full one, so that a queue twice as deep is Same. Type the
  limit.
- On a very lopsided line, the upload passes for acknowledgments, so a test of both ways is in Download unless the
  upload was busy.
- Since a probe's traffic is the heaviest around it, a short stall doesn't lower a row's speed. A test's row also
  has two seconds of probes from either side of it, or more in a slow log.
- Added includes Wi-Fi trouble and trouble farther out, and the verdict doesn't allow for them. It also ignores the
  floor and the 95th percentile, so it says Same when a third of the probes are very late. Read the card.

## The code

It is written in Stet, whose pages are experimental. In site/src, rules/ has the analysis and its claims, files/
reads and writes files, samples/ simulates a line, and chart/ makes outlines. None of those has vars or views.
The state is in session, viewport, selection, gauging, reporting and opening, and views/ draws it.

Start at rules/survey.stet, which runs the analysis in order. rules/floor.stet lists the stages of finding the
floor, and rules/findings.stet gathers the episodes. What the main claims mean is defined apart from the code
that they judge, in rules/fair_*.stet, rules/proofs/ and files/log_cells.stet. Tests build recordings with
rules/fixtures.tests, read them with rules/results.tests, and drive the page with bench.tests.

The page uses Stet's look, data_table, gestures, uploads, icons, dialog, menus, tabs and shortcuts. These parts
were left:
- extra/zoomable magnifies a picture, where the timeline has to be summed up again at each zoom.
- range_slider has no way to drag a whole range, which is what the overview strip is for.
- tooltips belong to an element, where the readout follows the pointer.
- toasts sit in a corner for a moment, where a file's refusal stays at the top until it is dismissed.
- tabs in the gauge would have one tab nearly always, so that uses the look's segmented buttons when it needs two.
