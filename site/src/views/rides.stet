// The list of one pace's rides, newest first.
import fields
import locale
import extra/data_table
import extra/data_table/pagination
import widgets/dialog
import ../history
import ../rules/logbook { Entry }
import ../rules/ride { Pace }
import ../screens
import ../wording

data Row {
  id: Text,
  seed: u16,
  pace: Pace,
  is_repeat: Bool,
  saved_at: Moment,
  miss: Int,
  headline: Text,
}

Row is fields.Fields

fn rows_for(rides: [Entry], repeats: Set<Text>) -> List<Row> {
  rides.reversed().map(ride => Row {
    id: ride.id,
    seed: ride.seed,
    pace: ride.pace,
    is_repeat: repeats.has(ride.id),
    saved_at: ride.saved_at,
    miss: ride.miss,
    headline: wording.headline(ride.findings),
  })
}

pub view RideList(rides: List<Entry>, repeats: Set<Text>) {
  live columns = [
    data_table.column("saved_at", "Ride", sortable: false),
    data_table.column("headline", "What happened", sortable: false),
    data_table.column("miss", "Off the pace", sortable: false),
    data_table.actions_column("What to do with it", width: 250),
  ]
  live rows = rows_for(rides, repeats)
  live table = data_table.table(@rows, row => row.id, @columns)

  <data_table.Table
    table={@table}
    label="Your rides, newest first"
    class="rides bare-cards"
    tabindex="-1"
  >
    view cell(row, field) {
      match field {
        "saved_at" => {
          <div class="road">
            <b>"Road {row.seed}"</b>
            if row.is_repeat { " " <span class="badge">"Repeat"</span> }
          </div>
          <small class="date">{locale.date_time(row.saved_at)}</small>
        }
        "headline" => <span class="story">{row.headline}</span>
        "miss" => <span class="miss">"{wording.speed(row.miss)} off"</span>
        else => <Actions row={row}/>
      }
    }
  </data_table.Table>
  if @table.page_count > 1 {
    <pagination.Pagination
      class="pages"
      page={@table.page_number}
      page_count={@table.page_count}
      on.change={@table.show(@table.shown_query.with_page(value))}
    />
  }
}

action forget(row: Row) {
  skip if running

  detail = "You rode it on {locale.date_time(row.saved_at)}."
  question = "Forget this ride of road {row.seed}?"
  if await dialog.confirm(question, detail: detail, accept: "Forget it", is_destructive: true) {
    await history.forget(row.id)
  }
}

view Actions(row: Row) {
  var is_damaged = false
  live name = "road {row.seed}, {locale.date_time(row.saved_at)}"

  <div class="actions">
    <button
      class="small"
      aria-label="Open {@name}"
      on.click={@is_damaged = not screens.open_ride(row.id)}
    >
      "Open"
    </button>
    <button
      class="small ghost"
      aria-label="Ride again on {@name}"
      on.click={screens.ride_again(row.seed, row.pace)}
    >
      "Ride again"
    </button>
    <button class="small ghost" aria-label="Forget {@name}" on.click={forget(row)}>"Forget"</button>
  </div>
  if @is_damaged {
    <small class="danger" role="alert">"This ride's replay is damaged."</small>
  }
}
