# Reviews

## 2027-01-09, of 6d8a604

I read the code and its claims, built the page, and opened made-up files in Chromium. I read back the table,
the summary, the cards and the saved files. There are seven bugs below.

These were fine: files that are cut short, doubled, reversed, one row long, oddly named or over 100 MB; outages
at either end of a file; saving twice; replacing the baseline; stepping through the day's episodes; and a window
320 pixels wide. In 150 random recordings with only Wi-Fi trouble, none blamed the provider. A day opens in
about 1 s, 31 days in 41 s, and 98 MB in over a minute. I didn't check the gauge's figures, or touch.

Each file has a row a second, from second 0. Unless it says otherwise, the router is at 2 ms, beyond is at 20 ms
and traffic is 0. "Calm" is 600 seconds of that.

### Bugs, worst first

**1. With five minutes or less at the true floor, the trouble becomes the floor, and a worse test is Better.**
- Input: 120 s idle, 60 s of upload at 20 Mbit/s with beyond at 40 ms, and 60 s idle. Keep that as the baseline.
  Open the same with beyond at 70 ms in the upload, followed by 600 s idle with beyond at 80 ms.
- Right: Worse, with Added "20.0 ms → 50.0 ms", which is what it says without the last 600 s. The line was at
  20 ms on both sides of the upload, and README.md says that Better is never said of a test that added more delay.
- Seen: **Better**, "20.0 ms → 0.0 ms". The floor is 80.0 ms throughout, above every probe of the first four
  minutes. It also says "No episodes were found" and "Upload delay stays flat up to 20.0 Mbit/s".
- Likewise, 300 s idle, 600 s with beyond at 80 ms and 300 s idle has no episode, and the note is disabled. With
  320 s on each side it has two steps. With 240 s on each side and the router at 62 ms in the middle, there's
  no Wireless.

**2. The home's own full queue is sent to the provider as two route changes, even with its limit typed.**
- Input: calm, 3 s of upload at 50 Mbit/s, calm, 1,200 s of upload at 15, 600 s of upload at 20 with beyond at
  270 ms, and calm. Type 20 as the upload's limit.
- Right: one Upload queue of 250 ms for 10 min, and no note, which is what it says without the 3 s burst.
  README.md says that the floor comes from probes that met little traffic, that delay is a queue if the line was
  busy, and that a full queue is never blamed on the provider.
- Seen: no queue, and a note with "00:40:03: your route changed, by +250 ms." and "00:50:03: your route changed,
  by −250 ms." Against a baseline of calm, 600 s at 20 Mbit/s with beyond at 120 ms, and calm, the card says
  **Better**, "100 ms → 0.0 ms".
- A line that slows down does it too, with no burst: calm, 1,200 s of upload at 50, 600 s at 20 with beyond at
  270 ms, and calm.

**3. If a log's times wobble by a millisecond, a total outage is told as "added up to 0.0 ms".**
- Input: calm, 180 s with every probe beyond the router lost, and calm. Write second 780's time as 779.999.
- Right: "00:10:00: your network answered nothing for 3 min. Probes lost: 180.", and no height in the table, as
  with 780. Nothing came back during the outage.
- Seen: "00:10:00: your network **added up to 0.0 ms** for 3 min. Probes lost: 180." The table has +0.0 ms, and
  the explanation says "Up to 0.0 ms above the floor, for 3 min".
- With each time late by a random 0 to 10 ms, as in a real log, 17 of 40 such files did that. So did five probes
  a second with times in whole seconds, and an outage that begins and ends within a second's probes.

**4. If the router is probed less often, the note gives a fraction of an outage, and doesn't say so.**
- Input: calm, 180 s with every probe beyond the router lost, and calm. Leave router_ms empty except at seconds
  0, 30, 60 and so on.
- Right: 3 min and 180 lost. README.md lets each column have its own pace, and says that if the router's probes
  stayed at their floor and the line was idle, the note's figures are the table's.
- Seen: the table has "Farther out, 3 min, 180", and the note has "your network answered nothing for **1 min 6 s.
  Probes lost: 66**", with nothing named as left out. Every 15 s gives 132 lost, and every 60 s gives 33.

**5. A level that was steady for only a minute or so becomes a floor, with two false route changes.**
- Input: calm, 40 s with beyond at 80 ms, 300 s with beyond at 200 ms but 100 ms every fourth second, 40 s at
  80 ms, and calm.
- Right: one Farther out rise of 180 ms for 6 min 20 s, and no step. README.md says that a new level has to hold
  steady for 5 minutes, and this one was there for 80 s.
- Seen: the note has "your route changed, by +60.0 ms", "added up to 120 ms for 5 min" and "your route changed,
  by −60.0 ms".
- So does calm, 20 s at 80 ms, 600 s of upload at 20 Mbit/s with beyond at 270 ms, 40 s at 80 ms, and calm.
  That queue's 250 ms is then shown as 190 ms.

**6. In a log that probes a few at a time, a half-hour outage isn't an episode.**
- Input: rows only at seconds 0, 1, 30, 31, 60, 61 and so on, up to 8,971. Every probe beyond the router is lost
  from second 3,600 to 5,399.
- Right: one Farther out episode of about 30 min, as with one row every 30 s. README.md allows for such logs, and
  calls trouble a blip only if fewer than three probes meet it. Here 120 in a row were lost.
- Seen: no episodes, 60 "Blips too brief to explain", and the note is disabled. With three or four rows each
  time, it's 60 episodes of Can't tell. With five, the note has 60 lines and "In all: 5 min of trouble".

**7. Opening a second file near the size limit crashes the tab, and the baseline is lost.**
- Input: two files of 98 MB and 14 days. Each has 6.1 million rows, five a second with times in whole seconds,
  such as `7,2,20,0,0`, and beyond alternates between 20 and 21. Open one, keep it as the baseline, and open the
  other.
- Right: the second opens, since README.md allows 100 MB and 31 days. At worst it's refused, and the baseline stays.
- Seen: the first opens in about 75 s, and Chromium's tab crashes on the second, in both of two tries. Two files
  of 97 MB and 3.8 million rows do open.

### For the owner to decide

These follow README.md's rules, or are gaps that it names. I saw each, and each could hurt a user.

- **The note can blame the provider for a queue that the page missed.** Calm, 120 s of upload at 20 Mbit/s with
  beyond at 22 ms, calm, the same upload with its last 40 s at 270 ms, and calm: "your network added up to 250 ms
  for 40 s". The note has no word of doubt.
- **It can blame the provider for the Wi-Fi,** if the router's pinger writes nothing while it's cut off. With
  router_ms empty and beyond lost for 120 s: "your network answered nothing for 10 s".
- **It can blame the provider for a line that got better.** A drift from 50 ms down to 20 ms over four hours:
  "your network added up to 30.0 ms for 2 h".
- **It can overstate.** Five seconds at 80 ms, and then a loss every 20 s for an hour: "added up to 60.0 ms for 1 h".
- **It can leave out heavy loss.** Half an hour at 220 ms with every third probe lost is two route changes and a
  Can't tell: "In all: 0 s of trouble. Probes lost: 0.", where 600 were lost.
- **It leaves out an outage within a full upload.** Two minutes of total loss there are only Upload queue.
- **Two outages 10 s apart** are one line: "added up to 0.0 ms for 2 min 10 s. Probes lost: 120."
- **Its figures aren't always the table's,** though the ticket asks for those. The sample day's 20:10 episode is
  128 ms for 1 h 24 min in the note, which leaves out the home's part.
- **Same is said** when a third of a test's probes are 400 ms late, or when the floor rose by 100 ms. Only the
  card's 95th percentile shows it.
- **A router that's logged as 0 ms,** as by a tool that rounds, counts as lost. The whole file is then Wireless.
- **When the clocks go back,** times with no zone put two hours on top of each other, with no warning. An outage
  in one of them becomes Can't tell.
