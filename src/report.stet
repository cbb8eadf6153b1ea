// Prints a sheet for people to read.
import unicode
import ./changes { Change }
import ./clock { Time }
import ./names { as_read }
import ./sheet { Refused, Riders, Sheet, Times, Trip }

fn joined(times: [Time]) -> Text { times.map(time => time.text()).join(" ") }

// Quotes a name that would otherwise read as two guides, or as the start of a quoted name. A double
// quote after nothing but spaces or invisible characters still looks like an opening one.
fn guide_label(name: Str) -> Text {
  needs_quotes = name.has(',') or (name.has('"') and as_read(name).starts_with(`"`))
  if needs_quotes { "\"{name.replace(`"`, `""`)}\"" } else { name }
}

fn describe_riders(riders: Riders) -> Text {
  var who: List<Text> = [riders.adults.with_noun("adult", "adults")]
  if riders.children > 0 { who.push(riders.children.with_noun("child", "children")) }
  for name in riders.guides { who.push("guide {guide_label(name)}") }
  "{riders.id}: {who.join(", ")}"
}

// A trip has a row for each party in the cage.
fn trip_rows(trip: Trip) -> List<List<Text>> {
  List.filled_by(trip.parties.size, i => {
    var row: List<Text> = if i == 0 {
      ["{trip.at}", trip.direction.name, "{trip.people}", "{trip.free_seats}", "{trip.left_below}"]
    } else {
      List.filled(5, "")
    }

    row.push(describe_riders(trip.parties[i]))
    row
  })
}

fn time_cells(times: Times) -> List<Text> { [joined(times.down), joined(times.up), "{times.back}"] }

fn describe_times(times: Times) -> Text {
  "down {joined(times.down)}, up {joined(times.up)}, back {times.back}"
}

fn refusal_rows(refused: Refused) -> List<List<Text>> {
  var rows: List<List<Text>> = [[refused.id, refused.reason.message]]
  for times in refused.alternatives { rows.push(["", "could go {describe_times(times)}"]) }
  if refused.alternatives.is_empty() { rows.push(["", "no other time works"]) }
  rows
}

fn change_row(change: Change) -> List<Text> {
  [change.id, change.change.name, change.was.map(times => describe_times(times)) else ""]
}

fn section(
  title: Str,
  header: List<Text>,
  rows: List<List<Text>>,
  alignments: [unicode.Align],
) -> Text {
  if rows.is_empty() { return "{title}: none\n" }
  var lines: List<List<Text>> = [header]
  "{title}\n{unicode.format_table(lines + rows, alignments)}"
}

pub fn report(sheet: Sheet) -> Text {
  trips = section(
    "Hoist plan",
    ["time", "way", "people", "free", "below", "riders"],
    sheet.trips.flat_map(trip => trip_rows(trip)),
    [:left, :left, :right, :right, :right],
  )
  granted = section(
    "Granted",
    ["party", "down", "up", "back", "guides"],
    sheet.granted.map(each => {
      var row: List<Text> = [each.id]
      row.append(time_cells(each.times))
      row.push(each.guides.map(name => guide_label(name)).join(", "))
      row
    }),
    [],
  )
  refused =
    section("Refused", ["party", "why"], sheet.refused.flat_map(each => refusal_rows(each)), [])
  var tables = "{trips}\n{granted}\n{refused}"
  if sheet.changes is some(changes) {
    rows = changes.map(change => change_row(change))
    tables.add("\n{section("Changes", ["party", "change", "was"], rows, [])}")
  }

  tables
}
