import uploads
import widgets/shortcuts { Command }
import ./opening
import ./rules/recording { Direction }
import ./selection
import ./session
import ./viewport
import ./views/guide { Guide }
import ./views/episode_table { EpisodeTable }
import ./views/gauge { Gauge }
import ./views/inspector { Inspector }
import ./views/knee_plot { KneePlot }
import ./views/load_report { LoadReport }
import ./views/masthead { Masthead }
import ./views/timeline { Timeline }

type Shortcut = next | previous | zoom_in | zoom_out | show_all | help

const commands = [
  Command { id: Shortcut.next, label: "Next episode", keys: "n" },
  Command { id: Shortcut.previous, label: "Previous episode", keys: "p" },
  Command { id: Shortcut.zoom_in, label: "Zoom in", keys: "i" },
  Command { id: Shortcut.zoom_out, label: "Zoom out", keys: "o" },
  Command { id: Shortcut.show_all, label: "Show all", keys: "a" },
  Command { id: Shortcut.help, label: "Open this guide", keys: "?" },
]

var shows_guide = false

fn run(shortcut: Shortcut) {
  match shortcut {
    :next => selection.choose(selection.next)
    :previous => selection.choose(selection.previous)
    :zoom_in => viewport.magnify(2.0)
    :zoom_out => viewport.magnify(0.5)
    :show_all => selection.show_all()
    :help => @shows_guide = true
  }
}

view Page() {
  var listener = shortcuts.Listener()

  <div on.keydown={if @listener.press(event, commands) is some(shortcut) { run(shortcut) }}>
    <uploads.DropZone class="app" on.files={opening.open_files(value)}>
      <Masthead on.help={run(:help)}/>
      <main class="bench">
        <Timeline/>
        <Inspector/>
        <div class="knees">
          for direction in Direction.all {
            <KneePlot direction={direction} curve={session.survey.curves.get(direction)}/>
          }
        </div>
        <Gauge/>
        <LoadReport/>
        <EpisodeTable/>
      </main>
    </uploads.DropZone>
    if @shows_guide {
      <Guide on.close={@shows_guide = false}><shortcuts.Sheet commands={commands}/></Guide>
    }
  </div>
}
