// The table of what each kind of scenery did.
import fields
import extra/data_table
import ../rules/findings { Effect, Findings, RideVerdict }
import ../rules/patterns { Pattern }
import ../rules/scenery { Scenery }
import ../wording
import ./scenery_icon { SceneryName }

data Row { scenery: Scenery, first: Text, second: Text, change: Int, verdict: RideVerdict }
Row is fields.Fields

fn row_for(effect: Effect, findings: Findings) -> Row {
  passes = findings.passes.filter(it => it.scenery == effect.scenery).map(wording.pass)
  Row {
    scenery: effect.scenery,
    first: passes[0],
    second: passes[1],
    change: effect.change,
    verdict: findings.verdict(effect),
  }
}

pub view EffectsTable(findings: Findings, patterns: List<Pattern>) {
  live roads = patterns.first()?.roads() else 0
  live columns = [
    data_table.column("scenery", "Scenery", sortable: false),
    data_table.column("first", "First pass", sortable: false, numeric: true),
    data_table.column("second", "Second pass", sortable: false, numeric: true),
    data_table.column("change", "This ride", sortable: false),
    data_table.column(
      "usual",
      "Over {@roads} roads",
      sortable: false,
      hidden: @roads < 2,
      numeric: true,
      has_data: false,
    ),
  ]
  live rows = findings.effects.map(effect => row_for(effect, findings))
  live table = data_table.table(@rows, row => row.scenery.name, @columns)

  <data_table.Table table={@table} label="What each scenery did">
    view cell(row, field) {
      match field {
        "scenery" => <SceneryName scenery={row.scenery}/>
        "change" => {
          <span class="effect verdict {row.verdict.name}" class.paired={@roads >= 2}>
            <EffectBar change={row.change}/> " " <span class="words">{row.verdict.label}</span>
          </span>
        }
        "usual" => {
          if patterns.first_where(it => it.scenery == row.scenery) is some(pattern) {
            <span class="effect verdict paired {pattern.verdict().name}">
              <EffectBar change={pattern.mean}/> " "
              <span class="words">{pattern.verdict().label}</span>
            </span>
          }
        }
        else => "{@table.cell_text(row, field)}"
      }
    }
  </data_table.Table>
}

// A bar that goes left for a dawdle and right for a hurry, and is full at this change.
const widest_change = 4_000

view EffectBar(change: Int) {
  live percent = 50 * change.clamp(-widest_change, widest_change) / widest_change

  <span class="gauge">
    <span style.left="{50 + min(@percent, 0)}%" style.width="{@percent.abs()}%"></span>
  </span>
  <b>{wording.change(change)}</b>
}
