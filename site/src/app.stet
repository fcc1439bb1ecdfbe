import uploads
import ./opening
import ./rules/recording { Direction }
import ./session
import ./views/episode_table { EpisodeTable }
import ./views/gauge { Gauge }
import ./views/inspector { Inspector }
import ./views/knee_plot { KneePlot }
import ./views/masthead { Masthead }
import ./views/timeline { Timeline }

view Page() {
  <div>
    <uploads.DropZone class="app" on.files={opening.open_files(value)}>
      <Masthead/>
      <main class="bench">
        <Timeline/>
        <Inspector/>
        <div class="knees">
          for direction in Direction.all {
            <KneePlot direction={direction} curve={session.study.curves.get(direction)}/>
          }
        </div>
        <Gauge/>
        <EpisodeTable/>
      </main>
    </uploads.DropZone>
  </div>
}
