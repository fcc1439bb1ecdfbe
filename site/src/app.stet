import uploads
import ./opening
import ./views/gauge { Gauge }
import ./views/inspector { Inspector }
import ./views/masthead { Masthead }
import ./views/timeline { Timeline }

view Page() {
  <div>
    <uploads.DropZone class="app" on.files={opening.open_files(value)}>
      <Masthead/>
      <main class="bench">
        <Timeline/>
        <Inspector/>
        <Gauge/>
      </main>
    </uploads.DropZone>
  </div>
}
