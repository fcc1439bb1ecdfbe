// All that can be worked out from a recording before the tester's settings come into it.
import ./causes { Criteria, Threshold }
import ./episodes { Episode, Findings, find_episodes, spells_of }
import ./fills { fills_queue }
import ./floor { Plateau, find_floor }
import ./knee { Curves, find_curves }
import ./reading { Reading, take_readings }
import ./recording { Direction, Recording, Span }
import ./transfers { Cover, Transfer, find_transfers }

pub const usual_threshold: Threshold = 15_000

pub data Survey {
  recording: Recording,
  span: Span,
  transfers: List<Transfer>,
  floor: List<Plateau>,
  readings: List<Reading>,
  curves: Curves,
}

pub fn Survey.new(take recording: Recording) -> Survey {
  span = recording.span()
  transfers = Direction.all.flat_map(direction => find_transfers(recording, direction))
  floor = find_floor(recording, transfers: transfers)
  readings = take_readings(recording, floor)
  curves = find_curves(recording, readings)
  Survey { recording, span, transfers, floor, readings, curves }
}

// The transfers that filled a direction's queue.
pub fn Survey.fills(self, direction: Direction, threshold: Threshold) -> List<Transfer> {
  @transfers.filter(it => it.direction == direction and fills_queue(it, @readings, threshold))
}

// A direction is busy from its knee up, and in its fills. A limit that's typed overrules both.
pub fn Survey.criteria(
  self,
  threshold: Threshold,
  typed_upload: Int?,
  typed_download: Int?,
) -> Criteria {
  upload_fills = if typed_upload is none { @fills(:upload, threshold) } else { [] }
  download_fills = if typed_download is none { @fills(:download, threshold) } else { [] }
  Criteria {
    threshold,
    upload_limit: typed_upload else @curves.upload.knee?.speed,
    download_limit: typed_download else @curves.download.knee?.speed,
    upload_fills: Frozen.of(Cover(upload_fills)),
    download_fills: Frozen.of(Cover(download_fills)),
  }
}

pub fn Survey.usual_criteria(self) -> Criteria { @criteria(usual_threshold, none, none) }

pub fn Survey.findings(self, criteria: Criteria) -> Findings {
  find_episodes(@recording, @floor, @readings, criteria)
}

// Whether any of the delay that an episode puts farther out came or went with a transfer. This asks
// much less than a fill does, since it only decides whether a queue can be ruled out.
pub fn Survey.follows_a_transfer(self, episode: Episode) -> Bool {
  spells = spells_of(episode, @recording).filter(spell => spell.cause == :farther_out)
  @transfers.any(transfer => spells.any(spell => {
    transfer.shares_an_end_with(spell.span)
      or (transfer.span.overlaps(spell.span)
        and transfer.lifts(@recording.beyond, episode.criteria.threshold))
  }))
}
