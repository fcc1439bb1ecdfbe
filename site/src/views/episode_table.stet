// Every episode, to sort, choose from and download.
import browser
import icons { Icon }
import extra/data_table
import ../explain
import ../files/episode_sheet { Row, as_csv, rows_of }
import ../files/provider_note
import ../rules/complaints { concerns_provider }
import ../selection
import ../session
import ../words

const columns = [
  data_table.column("start", "Began"),
  data_table.column("causes", "Causes"),
  data_table.column("kind", "Kind"),
  data_table.column("length", "Lasted", numeric: true),
  data_table.column("height", "Height", numeric: true),
  data_table.column("lost_beyond", "Lost beyond", numeric: true),
  data_table.column("lost_to_router", "Lost to router", numeric: true),
]

pub view EpisodeTable() {
  live rows = rows_of(session.findings.episodes, session.survey.recording)
  live table = data_table.table(@rows, row => "{row.position}", columns, default_sort: "start")

  <section class="panel episodes">
    <header>
      <h2>"All episodes"</h2>
      <div class="buttons">
        <button
          class="small ghost"
          disabled={@rows.is_empty()}
          on.click={Files.download(File([as_csv(@rows)], "episodes.csv"))}
        >
          <Icon name={icons.download}/>"Save as CSV"
        </button>
        <button
          class="small ghost"
          disabled={not session.findings.episodes.any(concerns_provider)}
          on.click={save_note()}
        >
          <Icon name={icons.file_text}/>"Save note for the provider"
        </button>
      </div>
    </header>
    <data_table.Table table={@table} label="Episodes" empty="No episodes were found." cards={false}>
      view cell(row, field) { <Cell row={row} field={field}/> }
    </data_table.Table>
    if @table.page_count > 1 { <data_table.Footer table={@table}/> }
  </section>
}

fn save_note() {
  note = provider_note.as_text(session.title, session.survey.recording, session.findings.episodes)
  Files.download(File([note], "provider.txt", type: "text/plain;charset=utf-8"))
}

fn look_into(position: Int) {
  selection.choose(position)
  Window.scroll_into_view("timeline")
}

view Cell(row: Row, field: Str) {
  match field {
    "start" => <button
      class="link row-link"
      aria-current={selection.index == row.position}
      on.click={look_into(row.position)}
    >
      {words.moment(row.start)}
    </button>
    "causes" => <Labels position={row.position}/>
    else => "{cell_text(row, field) else "–"}"
  }
}

fn cell_text(row: Row, field: Str) -> Text? {
  match field {
    "length" => words.duration(try row.length)
    "height" => words.change(try row.height)
    "lost_beyond" => (try row.lost_beyond).with_commas()
    "lost_to_router" => (try row.lost_to_router).with_commas()
    else => row.kind
  }
}

view Labels(position: Int) {
  episode = session.findings.episodes.get(position) else return

  for cause in episode.causes {
    <span class="tag {cause.name}"><i class="swatch"></i>{cause.label}</span>
  }
  if episode.causes.is_empty() { <span class="tag unexplained">{explain.no_cause}</span> }
}
