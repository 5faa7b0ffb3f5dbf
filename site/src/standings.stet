// The player, their friends and the DJ, from the highest total down.
import extra/data_table { Query, column }
import ./friends
import ./ranking { Standing }
import ./session
import ./takes { Take }

// `chosen` is the friend whose tape is shown, or none for the player's own.
pub view Standings(points: Int, chosen: Take?, on.choose: Take?) {
  live rows =
    ranking.standings(points, session.mixtape.take_name(), friends.sealed, session.dj_points)
  live columns = [
    column("place", "Place", sortable: false),
    column("name", "Tape", sortable: false, cell_class: "wrap"),
    column("points", "Total", sortable: false),
  ]
  live table = data_table.table(@rows, row_id, @columns, Query { page_size: @rows.size })

  <data_table.Table table={@table} label="Standings" cards={false} class="standings">
    view cell(row, field) {
      match field {
        "place" => if row.place is some(place) { "{place}" }
        "name" => if row.who == :dj {
          <Name row={row}/>
        } else {
          <button
            class="plain row-link"
            aria-current={tape_of(row) == chosen}
            on.click={on.choose(tape_of(row))}
          >
            <Name row={row}/>
          </button>
        }
        else => <b>{row.points}</b>
      }
    }
  </data_table.Table>
}

fn tape_of(row: Standing) -> Take? {
  if row.who is :friend(at) { friends.unsealed.get(at)?.id } else { none }
}

fn row_id(row: Standing) -> Text {
  match row.who {
    :you => "you"
    :friend(at) => "{at}"
    :dj => "dj"
  }
}

view Name(row: Standing) {
  <bdi>{row.name}</bdi>
  if row.take_name is some(name) { <small>" ({name})"</small> }
}
