// The table of a season's points, which can be sorted by any of its numbers.
import avatar { Avatar }
import fields
import extra/data_table
import widgets/tooltips
import ../../src/standings { Standing, Standings, WeekPoints }
import ./artist_link { ArtistLink }

// What the table sorts by. The cells are drawn from the Standing with the same id.
data Line { id: Text, place: Int, name: Text, spotted: Int, fooled: Int, points: Int }

Line is fields.Fields

pub view StandingsTable(shown: Standings) {
  live columns = [
    data_table.column("place", "Place"),
    data_table.column("name", "Artist"),
    data_table.column("best", "Imitates best", sortable: false, has_data: false),
    data_table.column("weeks", "Week by week", sortable: false, has_data: false),
    data_table.column("spotted", "Spotted", numeric: true),
    data_table.column("fooled", "Fooled", numeric: true),
    data_table.column("points", "Points", numeric: true),
  ]
  live table =
    data_table.table(shown.rows.map(line_of), line => line.id, @columns, default_sort: "place")
  live best_week = shown.rows.flat_map(row => row.weeks.filter_map(it => it.points)).max() else 0

  <data_table.Table table={@table} label="Standings" class="standings" cards={false}>
    view cell(line, field) {
      row = shown.rows.first_where(it => it.person.id == line.id) else return
      match field {
        "place" => <Place row={row}/>
        "name" => <span class="artist" class.is-me={row.is_me}>
          <Avatar name={line.name}/>
          <span class="name"><ArtistLink artist={row.person} season={shown.season.number}/></span>
        </span>
        "best" => <span class="best">
          if row.best_characters.is_empty() { "–" } else { {row.best_characters.join(", ")} }
        </span>
        "weeks" => <WeekBars weeks={row.weeks} tallest={@best_week}/>
        "spotted" => <span class="spotted">
          {row.spotted} <span class="muted">" of {row.vote_count}"</span>
        </span>
        "fooled" => <span class="fooled">{row.fooled}</span>
        else => <strong class="points">{row.points}</strong>
      }
    }
  </data_table.Table>
  if @table.page_count > 1 { <data_table.Footer table={@table}/> }
  <tooltips.Tooltips/>
}

fn line_of(row: Standing) -> Line {
  Standing { person, place, spotted, fooled, points, .. } = row
  Line { id: person.id, place, name: person.name, spotted, fooled, points }
}

pub view Place(row: Standing) {
  <span class="place" class.is-first={row.place == 1 and row.points > 0}>{row.place}</span>
}

view WeekBars(weeks: List<WeekPoints>, tallest: Int) {
  <span class="week-bars" role="img" aria-label={weeks.map(describe).join(", ")}>
    for week in weeks {
      <span
        data-tip={describe(week)}
        class.is-blank={(week.points else 0) == 0}
        style.height="{100 * (week.points else 0) / max(tallest, 1)}%"
      ></span>
    }
  </span>
}

fn describe(week: WeekPoints) -> Text {
  points = week.points else return "Week {week.week}: sat out"
  "Week {week.week}: {points.with_noun("point", "points")}"
}
