// The top of the page, which says what's open and opens something else.
import icons { Icon }
import uploads
import widgets/menus
import ../opening
import ../samples/sample { Sample }
import ../session
import ./settings { Settings }

pub view Masthead(on.help) {
  <header class="masthead">
    <h1><Icon name={icons.activity}/>"Delay Under Load"</h1>
    <p class="source">{session.title}</p>
    <div class="buttons">
      <button class="ghost" on.click={on.help()}><Icon name={icons.book_open}/>"Guide"</button>
      <Settings/>
      <menus.Menu class="ghost">
        view label() { <Icon name={icons.flask_conical}/>"Samples" }
        for choice in Sample.all {
          <menus.MenuItem on.click={opening.open_sample(choice)}>{choice.title}</menus.MenuItem>
        }
      </menus.Menu>
      <uploads.FileButton class="primary" multiple={false} on.files={opening.open_files(value)}>
        <Icon name={icons.folder_open}/>"Open a recording"
      </uploads.FileButton>
    </div>
  </header>
  if opening.refusal is some(reason) {
    <div class="alert danger refusal">
      <p role="alert">{reason}</p>
      <button class="small" on.click={on.help()}>"See the format"</button>
      <button class="small" on.click={opening.dismiss()}>"Dismiss"</button>
    </div>
  }
}
