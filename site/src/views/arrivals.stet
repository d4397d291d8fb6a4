// The flights that the forecast is made from.
import fields
import extra/data_table { column }
import ../clock
import ../console
import ../flights { Flight, Stage }

pub data Arrival { time: Text, code: Text, origin: Text, passengers: Int, stage: Stage }
pub Arrival is fields.Fields

fn arrival_of(flight: Flight, now: Int) -> Arrival {
  Arrival {
    time: clock.time_of_day(flight.as_known_at(now).lands),
    code: flight.code,
    origin: flight.origin,
    passengers: flight.passengers,
    stage: flight.stage_at(now),
  }
}

pub view Arrivals() {
  live columns = [
    column("time", "Lands", sortable: false, width: 68),
    column("origin", "From", sortable: false, width: 155),
    column("stage", "Status", sortable: false, width: 88),
  ]
  live arrivals = (copy console.tonight.flights)
    .sorted_by(flight => flight.as_known_at(console.now).lands)
    .map(flight => arrival_of(flight, console.now))
    .filter(arrival => arrival.stage != :cleared)
  live table = data_table.table(@arrivals, arrival => arrival.code, @columns, is_paged: false)

  <section class="panel padded arrivals">
    <h2>"Arrivals"</h2>
    <data_table.Table
      table={@table}
      label="Arrivals"
      empty="No more flights tonight."
      cards={false}
      style.max-height="460px"
    >
      view cell(arrival, field) {
        match field {
          "time" => <span class="lands">{arrival.time}</span>
          "origin" => {
            {arrival.origin}
            <small class="muted">"{arrival.code} · {arrival.passengers} aboard"</small>
          }
          else => <span class="toned stage-{arrival.stage.name}">{arrival.stage.label}</span>
        }
      }
    </data_table.Table>
  </section>
}
