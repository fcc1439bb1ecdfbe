// The report's figures, with a row for each kind of load.
import fields
import extra/data_table
import ../reporting
import ../rules/figures { Figures }
import ../rules/loads { Load }
import ../words

data Row { load: Load }

Row is fields.Fields

table Figure    | label: Str {
  added         | "Added"
  lost          | "Lost beyond"
  median        | "Median beyond"
  p95           | "95th beyond"
  router_lost   | "Lost to router"
  router_median | "Median to router"
  router_p95    | "95th to router"
  upload        | "Upload speed"
  download      | "Download speed"
}

const rows = Load.all.map(load => Row { load })

const columns = [
  data_table.column("load", "Traffic", sortable: false),
  data_table.column("side", "Side", has_data: false),
]
  + Figure.all.map(it => data_table.column(it.name, it.label, numeric: true, has_data: false))
  + [data_table.column("troubles", "Also met", has_data: false)]

fn figure_text(figure: Figure, row: Figures) -> Text? {
  match figure {
    :added => words.delay_or_lost(try row.added)
    :lost => try words.lost_of_sent(row.beyond)
    :median => words.delay_or_lost(try row.beyond.median())
    :p95 => words.delay_or_lost(try row.beyond.percentile(95))
    :router_lost => try words.lost_of_sent(row.router)
    :router_median => words.delay_or_lost(try row.router.median())
    :router_p95 => words.delay_or_lost(try row.router.percentile(95))
    :upload => words.speed(try row.upload)
    :download => words.speed(try row.download)
  }
}

pub view LoadTable() {
  live shown_columns = columns.filter(it => it.field != "side" or reporting.baseline is not none)
  live table = data_table.table(rows, row => row.load.name, @shown_columns)

  <data_table.Table table={@table} label="Figures for each load" class="in-pane">
    view cell(row, field) {
      if field == "load" {
        <b>{row.load.label}</b>
        if reporting.sides.all(side => side.report.row(row.load).is_empty()) {
          <small class="no-probes muted">"No probes"</small>
        }
      } else {
        <div class="pair">
          for side in reporting.sides {
            if field == "side" {
              <span class={side.role.name}>{side.role.label}</span>
            } else {
              <span class="figure {side.role.name}" data-load={row.load.name}>
                <Cell row={side.report.row(row.load)} field={field}/>
              </span>
            }
          }
        </div>
      }
    }
  </data_table.Table>
}

view Cell(row: Figures, field: Str) {
  if Figure.from_name(field) is some(figure) {
    "{figure_text(figure, row) else "–"}"
  } else {
    for cause in row.troubles {
      <span class="met {cause.name}"><i class="swatch"></i>{cause.label}</span>
    }
    if row.troubles.is_empty() { "–" }
  }
}
