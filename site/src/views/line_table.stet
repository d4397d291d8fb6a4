// Every place in a line, with the wait that it's quoted.
import fields
import icons { Icon }
import extra/data_table { column }
import widgets/tabs
import widgets/toasts
import ../advice { Verdict }
import ../console
import ../following
import ../roster { Entry }
import ../vehicles { Class }
import ../wording

pub data LineRow {
  driver: Int,
  place: Int,
  name: Text,
  has_pass: Bool,
  status: Text,
  wait: Text,
  verdict: Verdict,
}

pub LineRow is fields.Fields

fn row_for(entry: Entry) -> LineRow {
  LineRow {
    driver: entry.driver,
    place: entry.place,
    name: entry.name,
    has_pass: entry.has_pass,
    status: entry.status.label,
    wait: wording.quoted_wait(entry.quote.minutes),
    verdict: entry.advice.verdict,
  }
}

pub view Lines() {
  var class = Class.standard
  live line = console.airport.fleet.lines[@class]

  fn call_next() {
    driver = console.call(@class) else return
    toasts.show(wording.called(console.tonight.driver(driver).name))
  }

  <section class="panel padded lines">
    <div class="row">
      <h2>"The line"</h2>
      <small class="muted tally">
        "Passes: {@line.passes_earned} earned, {@line.passes_used} used, "
        "{@line.passes_given_up} given up"
      </small>
      <button
        class="small end"
        disabled={not @line.places.any(place => place.standing.can_be_called)}
        on.click={call_next()}
      >
        <Icon name={icons.megaphone}/>
        "Call next driver"
      </button>
    </div>
    <tabs.Tabs
      id="classes"
      aria-label="Vehicle class"
      items={Class.all}
      selected={@class}
      on.select={@class = value}
    >
      view label(choice) { {choice.label} }
    </tabs.Tabs>
    <tabs.Panel id="classes">
      <LineTable key={@class} entries={console.rosters[@class]}/>
    </tabs.Panel>
  </section>
}

// The order is the point of a line, so it can't be sorted.
view LineTable(entries: List<Entry>) {
  live columns = [
    column("place", "Place", sortable: false, width: 60),
    column("name", "Driver", sortable: false, width: 200),
    column("status", "Status", sortable: false, width: 165),
    column("wait", "Quote", sortable: false, width: 115),
    column("verdict", "Outlook", sortable: false, width: 120),
  ]
  live table =
    data_table.table(entries.map(row_for), row => "{row.driver}", @columns, is_paged: false)

  <data_table.Table
    table={@table}
    label="Places in line"
    empty="Nobody is in this line."
    cards={false}
    style.max-height="400px"
  >
    view cell(row, field) {
      match field {
        "name" => {
          <button
            class="link row-link"
            aria-current={row.driver == following.driver}
            on.click={following.follow(row.driver)}
          >
            {row.name}
          </button>
          if row.has_pass { <span class="pass">"Pass"</span> }
        }
        "verdict" => <span class="toned verdict-{row.verdict.name}">{row.verdict.label}</span>
        else => "{@table.cell_text(row, field)}"
      }
    }
  </data_table.Table>
}
