# Reviews

Bugs 1, 2, 3, 8, 12 and 16 have been fixed since, and so has the note on two outages that are close together.
The rest haven't been looked at again.

## 2027-01-09, of 6d8a604

I read the code and its claims, built the page, and opened made-up files in Chromium. I read back the table,
the summary, the cards and the saved files. There are seven bugs below.

These were fine: files that are cut short, doubled, reversed, one row long, oddly named or over 100 MB; outages
at either end of a file; saving twice; replacing the baseline; stepping through the day's episodes; and a window
320 pixels wide. In 150 random recordings with only Wi-Fi trouble, none blamed the provider. A day opens in
about 1 s, 31 days in 41 s, and 98 MB in over a minute. I didn't check the gauge's figures, or touch.

Each file has a row a second, from second 0. Unless it says otherwise, the router is at 2 ms, beyond is at 20 ms
and traffic is 0. "Calm" is 600 seconds of that.

### Bugs, worst first

**1. With five minutes or less at the true floor, the trouble becomes the floor, and a worse test is Better.**
- Input: 120 s idle, 60 s of upload at 20 Mbit/s with beyond at 40 ms, and 60 s idle. Keep that as the baseline.
  Open the same with beyond at 70 ms in the upload, followed by 600 s idle with beyond at 80 ms.
- Right: Worse, with Added "20.0 ms → 50.0 ms", which is what it says without the last 600 s. The line was at
  20 ms on both sides of the upload, and README.md says that Better is never said of a test that added more delay.
- Seen: **Better**, "20.0 ms → 0.0 ms". The floor is 80.0 ms throughout, above every probe of the first four
  minutes. It also says "No episodes were found" and "Upload delay stays flat up to 20.0 Mbit/s".
- Likewise, 300 s idle, 600 s with beyond at 80 ms and 300 s idle has no episode, and the note is disabled. With
  320 s on each side it has two steps. With 240 s on each side and the router at 62 ms in the middle, there's
  no Wireless.

**2. The home's own full queue is sent to the provider as two route changes, even with its limit typed.**
- Input: calm, 3 s of upload at 50 Mbit/s, calm, 1,200 s of upload at 15, 600 s of upload at 20 with beyond at
  270 ms, and calm. Type 20 as the upload's limit.
- Right: one Upload queue of 250 ms for 10 min, and no note, which is what it says without the 3 s burst.
  README.md says that the floor comes from probes that met little traffic, that delay is a queue if the line was
  busy, and that a full queue is never blamed on the provider.
- Seen: no queue, and a note with "00:40:03: your route changed, by +250 ms." and "00:50:03: your route changed,
  by −250 ms." Against a baseline of calm, 600 s at 20 Mbit/s with beyond at 120 ms, and calm, the card says
  **Better**, "100 ms → 0.0 ms".
- A line that slows down does it too, with no burst: calm, 1,200 s of upload at 50, 600 s at 20 with beyond at
  270 ms, and calm.

**3. If a log's times wobble by a millisecond, a total outage is told as "added up to 0.0 ms".**
- Input: calm, 180 s with every probe beyond the router lost, and calm. Write second 780's time as 779.999.
- Right: "00:10:00: your network answered nothing for 3 min. Probes lost: 180.", and no height in the table, as
  with 780. Nothing came back during the outage.
- Seen: "00:10:00: your network **added up to 0.0 ms** for 3 min. Probes lost: 180." The table has +0.0 ms, and
  the explanation says "Up to 0.0 ms above the floor, for 3 min".
- With each time late by a random 0 to 10 ms, as in a real log, 17 of 40 such files did that. So did five probes
  a second with times in whole seconds, and an outage that begins and ends within a second's probes.

**4. If the router is probed less often, the note gives a fraction of an outage, and doesn't say so.**
- Input: calm, 180 s with every probe beyond the router lost, and calm. Leave router_ms empty except at seconds
  0, 30, 60 and so on.
- Right: 3 min and 180 lost. README.md lets each column have its own pace, and says that if the router's probes
  stayed at their floor and the line was idle, the note's figures are the table's.
- Seen: the table has "Farther out, 3 min, 180", and the note has "your network answered nothing for **1 min 6 s.
  Probes lost: 66**", with nothing named as left out. Every 15 s gives 132 lost, and every 60 s gives 33.

**5. A level that was steady for only a minute or so becomes a floor, with two false route changes.**
- Input: calm, 40 s with beyond at 80 ms, 300 s with beyond at 200 ms but 100 ms every fourth second, 40 s at
  80 ms, and calm.
- Right: one Farther out rise of 180 ms for 6 min 20 s, and no step. README.md says that a new level has to hold
  steady for 5 minutes, and this one was there for 80 s.
- Seen: the note has "your route changed, by +60.0 ms", "added up to 120 ms for 5 min" and "your route changed,
  by −60.0 ms".
- So does calm, 20 s at 80 ms, 600 s of upload at 20 Mbit/s with beyond at 270 ms, 40 s at 80 ms, and calm.
  That queue's 250 ms is then shown as 190 ms.

**6. In a log that probes a few at a time, a half-hour outage isn't an episode.**
- Input: rows only at seconds 0, 1, 30, 31, 60, 61 and so on, up to 8,971. Every probe beyond the router is lost
  from second 3,600 to 5,399.
- Right: one Farther out episode of about 30 min, as with one row every 30 s. README.md allows for such logs, and
  calls trouble a blip only if fewer than three probes meet it. Here 120 in a row were lost.
- Seen: no episodes, 60 "Blips too brief to explain", and the note is disabled. With three or four rows each
  time, it's 60 episodes of Can't tell. With five, the note has 60 lines and "In all: 5 min of trouble".

**7. Opening a second file near the size limit crashes the tab, and the baseline is lost.**
- Input: two files of 98 MB and 14 days. Each has 6.1 million rows, five a second with times in whole seconds,
  such as `7,2,20,0,0`, and beyond alternates between 20 and 21. Open one, keep it as the baseline, and open the
  other.
- Right: the second opens, since README.md allows 100 MB and 31 days. At worst it's refused, and the baseline stays.
- Seen: the first opens in about 75 s, and Chromium's tab crashes on the second, in both of two tries. Two files
  of 97 MB and 3.8 million rows do open.

### For the owner to decide

These follow README.md's rules, or are gaps that it names. I saw each, and each could hurt a user.

- **The note can blame the provider for a queue that the page missed.** Calm, 120 s of upload at 20 Mbit/s with
  beyond at 22 ms, calm, the same upload with its last 40 s at 270 ms, and calm: "your network added up to 250 ms
  for 40 s". The note has no word of doubt.
- **It can blame the provider for the Wi-Fi,** if the router's pinger writes nothing while it's cut off. With
  router_ms empty and beyond lost for 120 s: "your network answered nothing for 10 s".
- **It can blame the provider for a line that got better.** A drift from 50 ms down to 20 ms over four hours:
  "your network added up to 30.0 ms for 2 h".
- **It can overstate.** Five seconds at 80 ms, and then a loss every 20 s for an hour: "added up to 60.0 ms for 1 h".
- **It can leave out heavy loss.** Half an hour at 220 ms with every third probe lost is two route changes and a
  Can't tell: "In all: 0 s of trouble. Probes lost: 0.", where 600 were lost.
- **It leaves out an outage within a full upload.** Two minutes of total loss there are only Upload queue.
- **Two outages 10 s apart** are one line: "added up to 0.0 ms for 2 min 10 s. Probes lost: 120."
- **Its figures aren't always the table's,** though the ticket asks for those. The sample day's 20:10 episode is
  128 ms for 1 h 24 min in the note, which leaves out the home's part.
- **Same is said** when a third of a test's probes are 400 ms late, or when the floor rose by 100 ms. Only the
  card's 95th percentile shows it.
- **A router that's logged as 0 ms,** as by a tool that rounds, counts as lost. The whole file is then Wireless.
- **When the clocks go back,** times with no zone put two hours on top of each other, with no warning. An outage
  in one of them becomes Can't tell.

## 2027-01-09, a second review, of 2a17be0

The code is the same as above, so those bugs stand. I looked where that review didn't: the gauge, the knees,
lines that jitter, columns at different paces, and touch. I opened made-up files in the built page, in Chromium.
There are nine more bugs, numbered on from the seven above.

These were fine: the gauge on lone ramps of 0.5 to 25 ms/s, on a ramp that's cut short, and with speeds recorded
every 10 to 300 s; pinching, dragging and tapping, with emulated touch; sorting and paging 130 episodes; bad typed
limits; semicolons, a BOM, zones and epoch times; a file name that's a formula; and Wi-Fi that drifts upward.
There was no panic in 250 random odd files, each opened, zoomed, compared and saved. A day with 2,880 episodes
opens in under 3 s. A week with 20,160 takes 17 s, and Show all then takes 20 s, on a busy machine.

The files are as above: a row a second, the router at 2 ms, beyond at 20 ms, no traffic, and "calm" for 600 s of
that. A "cycle" of delays gives one to each row in turn, from the file's first row.

### Bugs, worst first

**8. On a line with a little jitter there's no knee, and a full queue goes to the provider.**
- Input: beyond cycles through 20, 23, 26, 29 and 32 ms. After 600 s idle, the upload runs for 60 s each at 4, 8,
  12, 16 and 20 Mbit/s, and then there's 600 s idle. At 20 Mbit/s, beyond is 250 ms higher.
- Right: "Upload delay starts climbing at 20.0 Mbit/s", an Upload queue and no note, as with a cycle of 20, 22, 24,
  26 and 28. SPEC.md asks for that speed, and the plot's own line is flat up to 16 and leaps at 20.
- Seen: "Upload speed has **no clear link with delay**", one **Farther out** episode, and "This recording has no
  ramp to measure". The note has "your network added up to 262 ms for 1 min". A smooth sweep does the same.

**9. The part-seconds in which uploads begin pull the knee far under a speed that ran clean for an hour.**
- Input: calm, and then twelve times: 1 s of upload at 5, 10 or 15 Mbit/s in turn with beyond at 70 ms, 30 s at 20
  with beyond at 270 ms, and 300 s idle. Then 3,720 s of upload at 12, with beyond at 20 ms but for 80 ms in the
  middle 120 s, and calm. A counter writes such a part-second whenever a transfer begins between its ticks.
- Right: a knee between 12 and 20 Mbit/s, Added 250 ms, and the 120 s as Farther out, as when those twelve seconds
  say 20. README.md has the knee as the speed from which the median delay is 5 ms or more, and at 12 it's 0.
- Seen: "starts climbing between 0.0 Mbit/s and **5.0 Mbit/s**". The provider's 120 s are an **Upload queue**, and
  the note is disabled. Added is 0.0 ms, and against that baseline a queue twice as deep (520 ms) is **Same**.
- With 100 uploads that begin and end at random moments instead, six such files had knees from 2.7 to 13.5 Mbit/s
  on a line of 20. Five of them had no note.

**10. A probe that's 4 ms faster than usual makes two route changes, or hides a real one.**
- Input: two hours with a row every 30 s. Beyond cycles through 24, 26, 28, 30 and 32 ms, but is 20 at second 3,900.
- Right: no step, and no note. README.md says that a new level has to hold steady for 5 minutes, and allows for a
  log that probes every 30 s. This level had one probe.
- Seen: "01:00:00: your route changed, by −4.0 ms." and "01:05:30: your route changed, by +4.0 ms." Of ten such
  days with only random jitter (normal, 30 ms, deviation 3 ms), nine had route changes, up to 12 in a day.
- Input: two hours with a row a second and the same cycle, but 20 ms at seconds 0, 240, 480 and so on. Everything
  beyond the router is 25 ms higher in the second hour.
- Right: one Route change of +25.0 ms at 01:00:00, as without the fast probes.
- Seen: no step, and "your network added up to 37.0 ms for **1 h**". If only the first hour has the fast probes,
  there's no episode at all, and the floor is 49.0 ms throughout, above every probe of that hour.

**11. Wi-Fi trouble just after a route change takes away its label, and the step is blamed on the Wi-Fi.**
- Input: calm, 10 s with beyond at 45 ms, 100 s with the router at 62 ms and beyond at 105 ms, and an hour with
  beyond at 45 ms.
- Right: a Route change of +25.0 ms and a Wireless rise, as when the Wi-Fi's trouble lasts 60 s. The router is at
  2 ms when the floor moves, and for the hour that it stays up.
- Seen: the step is **Wireless** alone, and the note is disabled. "The floor rose from 20.0 ms to 45.0 ms" is
  explained as "The delay to the router moved with it, by 60.0 ms, as when a laptop changes rooms."
- Calm, and then 900 s with the router at 62 ms and beyond at 105 ms, is also Wireless alone. There 25 ms of the
  step is past a router with no scatter, and SPEC.md asks for every label that fits.

**12. In an ordinary speed test, the gauge measures the download's queue with the upload's delay.**
- Input: calm, 15 s of download at 200 Mbit/s with beyond at 120 ms, 15 s of upload at 20 with beyond at 270 ms,
  and calm. Press Measure the download queue.
- Right: about 2.50 MB, "100 ms × 200 Mbit/s", filled at over 100 ms/s, as with one idle second between the two.
  No probe was over 120 ms while the download ran.
- Seen: "Holds **at least 6.25 MB**, 250 ms × 200 Mbit/s" and "Filled at **4.9 ms/s**". It does call the figures
  rough. With five rows a second, and each queue filling in its first second, it's "Holds at least **0.0 kB**,
  250 ms × 0.0 Mbit/s".

**13. If the two columns have different paces, the time under Wireless is far off, either way.**
- Input: calm, 240 s of upload at 20 Mbit/s with the router at 62 ms and beyond at 80 ms, and calm. Leave router_ms
  empty except at seconds 0, 30, 60 and so on.
- Right: about 4 min of Wireless, and "also Wireless" on the Upload card, as with every cell filled. README.md lets
  each column have its own pace, and every router probe in those 4 min was slow.
- Seen: the table has "Wireless, 4 min", but the summary has **8 s**. The card has Added 60.0 ms and doesn't name
  Wireless, so the delay passes for the load's.
- Input: a day with beyond_ms only at seconds 0, 60, 120 and so on. The router is at 30 ms at seconds 30, 150, 270
  and so on, which is one probe in 120.
- Right: 720 blips, as with every cell filled, or at most 12 min of Wireless.
- Seen: one Wireless episode of **23 h 59 min**, with a height of +0.0 ms, and the same time in the summary.

**14. Two late probes in a row double a queue's size, and make it fill 13 times too slowly.**
- Input: calm, 120 s of upload at 20 Mbit/s in which beyond climbs from 20 ms by 25 ms a second and stays at 270,
  and calm. Beyond is 570 ms at seconds 660 and 661. Press Measure the upload queue.
- Right: about 625 kB at 25.0 ms/s, as with one late probe, or with these two and a router spike at second 650.
  README.md says that it takes three in a row to make a queue measure too large.
- Seen: "Holds **at least 1.38 MB**" and "Filled at **1.9 ms/s**", with no word of doubt.

**15. The end of a deep queue's draining is sent to the provider, even with its limit typed.**
- Input: five rows a second. Calm, 120 s of upload at 1 Mbit/s with beyond at 3,020 ms, 3 s with no traffic in which
  beyond falls from 3,020 ms by 200 ms a row, and calm. That's a 375 kB queue, which takes 3 s to empty.
- Right: Upload queue alone, and no note. README.md says that a full queue is never blamed on the provider.
- Seen: also Farther out, and "your network **added up to 1000 ms** for 1 s. Probes lost: 0. Our own trouble is left
  out: Upload queue." With 1 typed as the limit, it's 1800 ms for 1.8 s.

**16. Of two steps that are close together, the second can't be chosen, and Next episode is stuck.**
- Input: a row every 30 s with the cycle of bug 10, but 20 ms at seconds 3,870 and 3,900. Every probe beyond the
  router is lost from second 7,200 to 7,350, and the file goes on to 9,150. The table has steps at 01:04:30 and
  01:05:30, and the outage.
- Right: Next episode goes through all three, and each row of the table opens its own episode.
- Seen: it stays at "Episode 1 of 3" after five presses. Choosing the row of 01:05:30, where the floor rose, shows
  "The floor fell from 24.0 ms to 20.0 ms".

### For the owner to decide

I saw each of these too. They follow README.md's rules, or an owner could have wanted them.

- **Steady jitter can be a whole day of the provider's trouble,** since the floor is the luckiest probe. An idle day
  at 50 ms, with a normal deviation of 5 ms, had "In all: 23 h 59 min of trouble". At 30 ms and 3 ms it had 294
  episodes, and 1 h 3 min in the note.
- **A stepped test can hide its queue from the verdict.** In bug 8's file with the smaller cycle, the clean minute at
  16 Mbit/s is in the Upload row too. So Added is 6.0 ms, and a queue of 500 ms is Same as one of 250 ms.
- **The gauge's "Holds about" can be only the first peak.** A queue that climbs to 225 ms, and then saws between 150
  and 245 ms, is measured by its button as 205 ms.
- **A queue one way can be given to the other as well.** With an upload queue seen alone, a clean download seen
  alone, and then both at once, the plot says "Download delay climbed during a transfer at 100 Mbit/s".
- **"Nothing came back from beyond the router for 1 min"** is said of Wi-Fi trouble while nothing was sent there.
- **Times of day that pause from 00:10 to 23:50** are taken in the other order, as 23:50 to 00:09 (day 2), with no
  warning. README.md doesn't ask for dates for a pause within the first day.
