// The episode that's being looked into.
import ./rules/episodes { Episode }
import ./rules/recording { Span }
import ./session
import ./viewport

// It's remembered by its time, since a change of settings can renumber the episodes.
data Bookmark { span: Span, is_shift: Bool }

var bookmark: Bookmark? = none

pub live index: Int? = if @bookmark is some(mark) {
  find(session.findings.episodes, mark)
} else {
  none
}

// With nothing chosen, the next episode is the first.
pub live next: Int? = existing((@index else -1) + 1)
pub live previous: Int? = existing((@index else 0) - 1)

fn existing(position: Int) -> Int? {
  if 0 <= position < session.findings.episodes.size { position } else { none }
}

fn find(episodes: [Episode], mark: Bookmark) -> Int? {
  positions = List.filled_by(episodes.size, i => i).filter(i => {
    episodes[i].is_shift() == mark.is_shift and episodes[i].span.overlaps(mark.span)
  })

  // The spans of two steps can overlap, where those of two rises never do.
  if not mark.is_shift { return positions.first() }
  positions.min_by(i => (episodes[i].start() - mark.span.middle()).abs())
}

pub fn choose(position: Int?) {
  episode = session.findings.episodes.get(position else return) else return
  @bookmark = Bookmark { span: episode.span, is_shift: episode.is_shift() }
  viewport.show(episode.span)
}

pub fn clear() { @bookmark = none }

pub fn show_all() {
  clear()
  viewport.show(session.survey.span)
}
