// Reads the printed tables back, so that other tests can check what's really on the paper.
import json
import random
import ./changes { ChangeKind }
import ./drawn { drawn_days }
import ../hoist
import ./names { Name }
import ./samples { at }
import ./search { Reason }
import ./sheet { Granted }
import ./visit { Direction }

fn number(text: Str) -> Int { text.to_int() else panic("the cell holds a number") }

fn cells_of(line: Str) -> List<Text> {
  line.split_text("  ").filter(cell => not cell.is_blank()).map(cell => copy cell.trim())
}

fn read_times(down: Str, up: Str, back: Str) -> Times {
  Times {
    down: down.words().map(time => at(time)),
    up: up.words().map(time => at(time)),
    back: at(back),
  }
}

// Reads "down 09:00 09:30, up 10:40, back 10:44".
fn read_described_times(cell: Str) -> Times {
  [down, up, back] = cell.split_text(", ").list() else panic("the times have three parts")
  read_times(down.trim_prefix("down "), up.trim_prefix("up "), back.trim_prefix("back "))
}

fn read_riders(cell: Str) -> Riders {
  (id, some(who)) = cell.cut_text(": ") else panic("the riders follow their party's id")
  var riders = Riders { id, adults: 0, children: 0, guides: [] }
  for item in who.split_text(", ") {
    match item.words().list() {
      ["guide", name] => riders.guides.push(name)
      [count, "adult" | "adults"] => riders.adults += number(count)
      [count, "child" | "children"] => riders.children += number(count)
      else => panic("riders are adults, children or guides")
    }
  }

  riders
}

fn read_trips(rows: [List<Text>]) -> List<Trip> {
  var trips = List<Trip>()
  for row in rows {
    if row is [time, way, people, free, below, _] {
      trips.push(Trip {
        at: at(time),
        direction: Direction.from_name(way) else panic("a trip goes down or up"),
        people: number(people),
        free_seats: number(free),
        left_below: number(below),
        parties: [],
      })
    } else {
      expect row.size == 1
    }

    trips[trips.size - 1].parties.push(read_riders(row[row.size - 1]))
  }

  trips
}

fn read_granted(row: [Text]) -> Granted {
  guides = row[4..].flat_map(cell => cell.split_text(", ").map(name => copy name))
  Granted { id: row[0], times: read_times(row[1], row[2], row[3]), guides }
}

fn read_refused(rows: [List<Text>]) -> List<Refused> {
  var refused = List<Refused>()
  for i, row in rows {
    if row is [id, why] {
      reason = Reason.all.first_where(each => each.message == why) else panic("it's a reason")
      refused.push(Refused { id, reason, alternatives: [] })
      expect rows[i + 1].size == 1
    } else if row[0] == "no other time works" {
      expect rows[i - 1].size == 2 and rows.get(i + 1)?.size != 1
    } else {
      times = read_described_times(row[0].trim_prefix("could go "))
      refused[refused.size - 1].alternatives.push(times)
    }
  }

  refused
}

fn read_change(row: [Text]) -> Change {
  change = ChangeKind.from_name(row[1]) else panic("it's a kind of change")
  Change { id: row[0], change, was: row.get(2).map(cell => read_described_times(cell)) }
}

fn read_table(text: Str, title: Str, header: Str) -> List<List<Text>> {
  lines = text.lines()
  if lines == ["{title}: none"] { return [] }
  expect lines[0] == title and cells_of(lines[1]).join(" ") == header
  lines[2..].map(line => cells_of(line))
}

// It only handles names that are one word.
pub fn read_report(text: Str) -> Sheet {
  tables = text.split_text("\n\n").list()
  [trips, granted, refused, ..] = tables else panic("there are at least three tables")
  expect tables.size <= 4
  Sheet {
    trips: read_trips(read_table(trips, "Hoist plan", "time way people free below riders")),
    granted: read_table(granted, "Granted", "party down up back guides")
      .map(row => read_granted(row)),
    refused: read_refused(read_table(refused, "Refused", "party why")),
    changes: tables.get(3).map(table => {
      read_table(table, "Changes", "party change was").map(row => read_change(row))
    }),
  }
}

test "the tables and the JSON both say all that the sheet does" {
  set_time_limit(120s)
  for day in drawn_days(of_each_kind: 1000) {
    sheet = Sheet.new(hoist.plan(day))
    expect read_report(report(sheet)) == sheet
    expect json.decode<Sheet>(sheet.to_json()) == sheet
  }
}

const name_pieces: List<Text> = [
  "Al",
  "Jo",
  "guide ",
  ",",
  ", ",
  `"`,
  `"`,
  " ",
  "\u{200b}",
  "\u{200e}",
]

fn random_name(edit rng: random.Rng) -> Name {
  loop {
    pieces = List.filled_by(1 + rng.below(5), _ => name_pieces[rng.below(name_pieces.size)])
    if Name.of(pieces.join("")) is some(name) { return name }
  }
}

// A person can't see invisible characters, or count spaces.
fn as_seen(text: Str) -> Text {
  text.replace("\u{200b}", "").replace("\u{200e}", "").words().list().join(" ")
}

// Reads names that each follow `label`, with commas between them. One that opens with a double
// quote goes on to the next that isn't doubled.
fn read_names(list: Str, label: Str) -> List<Text> {
  var names = List<Text>(), rest = as_seen(list)
  loop {
    start = rest.trim().strip_prefix(label) else panic("each name has the label")
    (name, after) = if start.strip_prefix(`"`) is some(inside) {
      read_to_closing_quote(inside)
    } else {
      end = start.find_or_end(',')
      (copy start[..end], copy start[end..])
    }

    names.push(as_seen(name))
    if after.is_empty() { return names }
    rest = copy (after.strip_prefix(",") else panic("a comma follows a closing quote"))
  }
}

// Returns the name, and what follows it.
fn read_to_closing_quote(text: Str) -> (Text, Text) {
  (name, some(after)) = text.cut('"') else panic("an opening quote is closed")
  more = after.strip_prefix(`"`) else return (name, after)
  (rest_of_name, rest) = read_to_closing_quote(more)
  ("{name}\"{rest_of_name}", rest)
}

// A sheet with one party, one trip and these guides.
fn sheet_naming(guides: List<Text>) -> Sheet {
  riders = Riders { id: "coach", adults: 1, children: 0, guides }
  trip = Trip {
    at: at("09:00"),
    direction: :down,
    people: 1 + guides.size,
    free_seats: 0,
    left_below: 1 + guides.size,
    parties: [riders],
  }

  granted = Granted { id: "coach", times: read_times("09:00", "10:30", "10:34"), guides }
  Sheet { trips: [trip], granted: [granted], refused: [] }
}

fn rest_of_line(text: Str, after: Str) -> Text {
  (_, some(rest)) = text.cut_text(after) else panic("the tables have that text")
  rest.lines()[0]
}

test "both tables' guides can be told apart, whatever commas or quotes their names have" {
  var rng = random.new(1)
  for _ in 0..10_000 {
    guides: List<Text> = List.filled_by(1 + rng.below(4), _ => random_name(edit rng))
    tables = report(sheet_naming(guides))
    names = guides.map(name => as_seen(name))
    expect read_names(rest_of_line(tables, after: "10:34"), "") == names
    expect read_names(rest_of_line(tables, after: "1 adult,"), "guide ") == names
  }
}

test "a quote that only looks like a name's first character doesn't join two guides" {
  unseen = each(" ", "\u{200b}", "\u{200e}")
  tables = report(sheet_naming(["{unseen}\"Ana", "Ben\""]))
  expect read_names(rest_of_line(tables, after: "10:34"), "") == [`"Ana`, `Ben"`]
}
