// Every subscription, to search, sort and filter.
import fields
import icons { Icon }
import time { Date }
import extra/data_table { DataTable, FilterOption }
import ../../src/roster { Standing, Summary }
import ../../src/shop
import ./layout { Shell }
import ./words

data Row {
  id: Text,
  name: Text,
  email: Text,
  address: Text,
  round: Text,
  rhythm: Text,
  standing: Standing,
  bought: Int,
  left: Int,
  next: Date?,
  ends: Date?,
}

Row is fields.Fields

fn Row.new(summary: Summary) -> Row {
  Row {
    id: summary.id,
    name: summary.customer.name,
    email: if summary.customer.email is some(email) { "{email}" } else { "" },
    address: summary.delivery.address,
    round: words.round(summary.round),
    rhythm: words.rhythm(summary.rhythm),
    standing: summary.standing,
    bought: summary.balance.bought,
    left: summary.balance.bought - summary.balance.delivered,
    next: summary.next,
    ends: summary.ends,
  }
}

table label(standing: Standing) -> Str {
  :active      => "Active"
  :paused      => "Paused"
  :running_out => "Running out"
  :ended       => "Ended"
}

view RosterScreen() at "/subscriptions" in Shell {
  live summaries = await Server.roster.all()
  live settings = await Server.shop.settings()
  live standings = Standing.all.map(it => FilterOption { value: it.name, label: label(it) })
  live columns = [
    data_table.column("name", "Customer", cell_class: "wrap", also_shows: ["email", "address"]),
    data_table.column("standing", "Status", options: @standings, cell_class: "card-top"),
    data_table.column("round", "Round", filter: true),
    data_table.column("rhythm", "Rhythm", filter: true),
    data_table.column("left", "To come"),
    data_table.column("next", "Next bouquet"),
    data_table.column("ends", "Last bouquet"),
  ].filter(column => column.field != "round" or @settings.rounds.size > 1)
  live table =
    data_table.table(@summaries.map(Row.new), row => row.id, @columns, default_sort: "name")

  <title>"Subscriptions"</title>
  <header>
    <h1>"Subscriptions"</h1>
    <a class="button primary" href="/subscriptions/new">
      <Icon name={icons.plus}/>"New subscription"
    </a>
  </header>
  <DataTable
    table={@table}
    label="Subscriptions"
    empty="When a customer pays for a run of bouquets, record it here."
  >
    view cell(row, field) {
      match field {
        "name" => <div class="two-lines">
          <a class="row-link" href="/subscriptions/{row.id}">{row.name}</a>
          <small>{row.address}</small>
        </div>
        "standing" => <span
          class="badge"
          class.success={row.standing is :active}
          class.warning={row.standing is :running_out}
        >
          {label(row.standing)}
        </span>
        "left" => "{row.left} of {row.bought}"
        "next" => "{words.date_or_dash(row.next)}"
        "ends" => "{words.date_or_dash(row.ends)}"
        else => "{@table.cell_text(row, field)}"
      }
    }
  </DataTable>
}
