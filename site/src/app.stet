import icons { Icon }
import ./session
import ./views/timeline { Timeline }

view Page() {
  <div class="app">
    <header class="masthead">
      <h1><Icon name={icons.activity}/>"Delay Under Load"</h1>
      <p>{session.title}</p>
    </header>
    <main class="bench">
      <Timeline/>
    </main>
  </div>
}
