// The episode that's being looked into.
import ./rules/episodes { Episode }
import ./rules/recording { Span }
import ./session
import ./viewport

// It's remembered by its time, since a change of settings can renumber the episodes.
data Bookmark { span: Span, is_shift: Bool }

var bookmark: Bookmark? = none

pub live index: Int? = if @bookmark is some(mark) {
  find(session.findings.episodes, mark)
} else {
  none
}

// With nothing chosen, the next episode is the first.
pub live next: Int? = existing((@index else -1) + 1)
pub live previous: Int? = existing((@index else 0) - 1)

fn existing(position: Int) -> Int? {
  if 0 <= position < session.findings.episodes.size { position } else { none }
}

fn find(episodes: [Episode], mark: Bookmark) -> Int? {
  episodes.find_where(
    episode => episode.is_shift() == mark.is_shift and episode.span.overlaps(mark.span)
  )
}

pub fn choose(position: Int?) {
  episode = session.findings.episodes.get(position else return) else return
  @bookmark = Bookmark { span: episode.span, is_shift: episode.is_shift() }
  viewport.show(episode.span)
}

pub fn clear() { @bookmark = none }

pub fn show_all() {
  clear()
  viewport.show(session.study.span)
}
