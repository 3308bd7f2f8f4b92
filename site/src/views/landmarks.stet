// Each landmark that's ahead, with what turning there would mean.
import fields
import extra/data_table
import ../local_time { estimated_time }
import ../rules/forecast { Forecast, Option, spare }
import ../rules/trips { Situation }
import ../words

data Row {
  number: Int,
  name: Text,
  slowest: Text,
  arrive: Text,
  back: Text,
  shortcuts: Text,
  spare: Int,
}

Row is fields.Fields

fn row_for(situation: Situation, option: Option) -> Row {
  claim result.name == situation.trail.name_of(option.turn)
  claim any estimated_time(at) returned shown { at == option.trip.back_at and result.back == shown }
  claim result.spare == situation.deadline - situation.margin - option.trip.back_at

  (trail, trip) = (situation.trail, option.trip)
  Row {
    number: option.turn,
    name: trail.name_of(option.turn),
    slowest: situation.readings.slowest(trail.leg_out(option.turn - 1)).name,
    arrive: estimated_time(situation.now + trip.seconds_to(option.turn)),
    back: estimated_time(trip.back_at),
    shortcuts: situation.shortcuts_on(trip).join(" and "),
    spare: spare(situation, trip),
  }
}

pub view Landmarks(situation: Situation, forecast: Forecast) {
  live rows = forecast.options.map(option => row_for(situation, option))
  live columns = [
    data_table.column("name", "Turn at", sortable: false, cell_class: "wrap"),
    data_table.column("slowest", "Slowest", sortable: false),
    data_table.column("arrive", "Arrive", sortable: false),
    data_table.column("back", "Back at", sortable: false, cell_class: "wrap"),
    data_table.column("spare", "With margin", sortable: false, cell_class: "card-top"),
  ]
  live one_page = data_table.Query { page_size: max(@rows.size, 1) }
  live table = data_table.table(@rows, row => "{row.number}", @columns, @one_page)

  <section class="panel landmarks">
    <h2>"Where you could turn"</h2>
    <data_table.Table table={@table} label="Landmarks ahead">
      view cell(row, field) {
        match field {
          "name" => {
            <span class="pin" class.chosen={forecast.advice == :go_on(row.number)}>
              "{row.number}"
            </span>
            <strong>{row.name}</strong>
          }
          "slowest" => <span class="slowest">{row.slowest}</span>
          "arrive" => <span class="arrive">{row.arrive}</span>
          "back" => {
            <span class="back">{row.back}</span>
            if not row.shortcuts.is_empty() { <small class="via">"by {row.shortcuts}"</small> }
          }
          else => <span class="badge" class.success={row.spare >= 0} class.danger={row.spare < 0}>
            {words.spare(row.spare)}
          </span>
        }
      }
    </data_table.Table>
  </section>
}
