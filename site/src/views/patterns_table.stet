// The table of what each kind of scenery has done over the roads that count.
import fields
import extra/data_table
import ../rules/patterns { LogbookVerdict, Pattern }
import ../rules/scenery { Scenery }
import ../wording
import ./scenery_icon { SceneryName }

data Row { scenery: Scenery, mean: Int, verdict: LogbookVerdict, tally: Text }
Row is fields.Fields

fn row_for(pattern: Pattern) -> Row {
  Row {
    scenery: pattern.scenery,
    mean: pattern.mean,
    verdict: pattern.verdict(),
    tally: wording.tally(pattern),
  }
}

// As in a review, the rows run from the greatest hurry to the greatest dawdle.
pub view PatternsTable(patterns: List<Pattern>) {
  live columns = [
    data_table.column("scenery", "Scenery", sortable: false),
    data_table.column("dots", "Each road's effect", sortable: false, has_data: false),
    data_table.column("mean", "Mean", sortable: false),
    data_table.column("verdict", "Verdict", sortable: false),
    data_table.column("tally", "Tally", sortable: false),
  ]
  live rows = patterns.map(row_for).sorted_by(row => -row.mean)
  live table = data_table.table(@rows, row => row.scenery.name, @columns)

  // The sceneries share a scale, which ends on the first whole km/h beyond every dot.
  live reach =
    max(2, patterns.flat_map(it => it.changes.map(change => change.abs() / 1000 + 1)).max() else 0)

  <data_table.Table
    table={@table}
    label="What each scenery usually does"
    class="patterns bare-cards"
  >
    view cell(row, field) {
      match field {
        "scenery" => <SceneryName scenery={row.scenery}/>
        "dots" => {
          if patterns.first_where(it => it.scenery == row.scenery) is some(pattern) {
            <Dots pattern={pattern} reach={@reach}/>
          }
        }
        "mean" => <b class="verdict {row.verdict.name}">{wording.change(row.mean)}</b>
        "verdict" => <span class="verdict {row.verdict.name}">{row.verdict.label}</span>
        else => <span class="tally">{row.tally}</span>
      }
    }
  </data_table.Table>
}

fn percent_across(change: Int, reach: Int) -> F64 {
  (50.0 + F64(change) / F64(20 * reach)).round_to(1)
}

// The dots go down from the earliest road to the latest, so that equal effects don't hide each
// other.
view Dots(pattern: Pattern, reach: Int) {
  live mean = percent_across(pattern.mean, reach)

  <span class="dots verdict {pattern.verdict().name}" class.crowded={pattern.roads() > 40}>
    <small aria-hidden="true">"−{reach}"</small>
    <svg role="img" aria-label="{pattern.scenery.label}, with a dot for each road's effect">
      <line class="zero" x1="50%" x2="50%" y2="100%"/>
      for i, change in pattern.changes key i {
        down = 15.0 + 70.0 * (F64(i) + 0.5) / F64(pattern.roads())
        <circle cx="{percent_across(change, reach)}%" cy="{down.round_to(1)}%" r="4"/>
      }
      <line class="mean" x1="{@mean}%" x2="{@mean}%" y2="100%"/>
    </svg>
    <small aria-hidden="true">"+{reach}"</small>
  </span>
}
