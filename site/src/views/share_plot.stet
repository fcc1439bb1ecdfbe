// For one row of the report, the share of probes beyond the router that came back within each
// delay.
import widgets/tabs
import ../chart/shares { Scale, curve }
import ../comparison { Side }
import ../rules/delays { Delays }
import ../rules/loads { Load }
import ../words

pub view SharePlot(sides: [Side]) {
  var chosen = Load.upload
  live scale = Scale(sides.map(side => side.report.row(@chosen).beyond))

  <div class="shares">
    <tabs.Tabs
      id="plotted-row"
      aria-label="Row to plot"
      items={Load.all}
      selected={@chosen}
      on.select={@chosen = value}
    >
      view label(load) { {load.label} }
    </tabs.Tabs>
    <tabs.Panel id="plotted-row">
      <div class="plot ruled margined">
        <svg
          viewBox="0 0 1000 100"
          preserveAspectRatio="none"
          role="img"
          aria-label="{@chosen.label}: the share of probes beyond the router that came back within each delay"
        >
          for side in sides {
            <path
              class="curve {side.role.name}"
              d={curve(side.report.row(@chosen).beyond, @scale)}
            />
          }
        </svg>
        <span class="level caption">"Share back within each delay, in ms (log scale)"</span>
        <span class="level top">"100%"</span>
        <span class="level half">"50%"</span>
      </div>
      <div class="plot axis" aria-hidden="true">
        for delay in @scale.ticks() {
          <span style.left="{@scale.percent_at(delay)}%">{words.thousandths(delay)}</span>
        }
      </div>
      <ul class="legend">
        for side in sides {
          <li class={side.role.name}>
            "{side.role.label}: {came_back(side.report.row(@chosen).beyond)}"
          </li>
        }
      </ul>
    </tabs.Panel>
  </div>
}

fn came_back(delays: Delays) -> Text {
  (answered, sent) = (delays.answered(), delays.sent())
  if sent == 0 { return "no probes beyond the router" }
  "{words.part_of(answered, sent)} came back, or {words.percentage(answered, sent)}"
}
