// Reads the printed tables back, so that other tests can check what's really on the paper.
import json
import ../hoist
import ./model { contested_day, random_day }
import ./samples { at }
import ./search { Reason }
import ./sheet { Granted }
import ./visit { Direction }

fn number(text: Str) -> Int { text.to_int() else panic("the cell holds a number") }

fn cells_of(line: Str) -> List<Text> {
  line.split_text("  ").filter(cell => not cell.is_blank()).map(cell => copy cell.trim())
}

fn read_times(down: Str, up: Str, back: Str) -> Times {
  Times {
    down: down.words().map(time => at(time)),
    up: up.words().map(time => at(time)),
    back: at(back),
  }
}

fn read_riders(cell: Str) -> Riders {
  (id, some(who)) = cell.cut_text(": ") else panic("the riders follow their party's id")
  var riders = Riders { id, adults: 0, children: 0, guides: [] }
  for item in who.split_text(", ") {
    match item.words().list() {
      ["guide", name] => riders.guides.push(name)
      [count, "adult" | "adults"] => riders.adults += number(count)
      [count, "child" | "children"] => riders.children += number(count)
      else => panic("riders are adults, children or guides")
    }
  }

  riders
}

fn read_trips(rows: [List<Text>]) -> List<Trip> {
  var trips = List<Trip>()
  for row in rows {
    if row is [time, way, people, free, below, _] {
      trips.push(Trip {
        at: at(time),
        direction: Direction.from_name(way) else panic("a trip goes down or up"),
        people: number(people),
        free_seats: number(free),
        left_below: number(below),
        parties: [],
      })
    } else {
      expect row.size == 1
    }

    trips[trips.size - 1].parties.push(read_riders(row[row.size - 1]))
  }

  trips
}

fn read_granted(row: [Text]) -> Granted {
  guides = row[4..].flat_map(cell => cell.split_text(", ").map(name => copy name))
  Granted { id: row[0], times: read_times(row[1], row[2], row[3]), guides }
}

fn read_refused(rows: [List<Text>]) -> List<Refused> {
  var refused = List<Refused>()
  for i, row in rows {
    if row is [id, why] {
      reason = Reason.all.first_where(each => each.message == why) else panic("it's a reason")
      refused.push(Refused { id, reason, alternatives: [] })
      expect rows[i + 1].size == 1
    } else if row[0] == "no other time works" {
      expect rows[i - 1].size == 2 and rows.get(i + 1)?.size != 1
    } else {
      [down, up, back] = row[0].split_text(", ").list() else panic("an offer has three parts")
      times = read_times(
        down.trim_prefix("could go down "),
        up.trim_prefix("up "),
        back.trim_prefix("back "),
      )
      refused[refused.size - 1].alternatives.push(times)
    }
  }

  refused
}

fn read_table(text: Str, title: Str, header: Str) -> List<List<Text>> {
  lines = text.lines()
  if lines == ["{title}: none"] { return [] }
  expect lines[0] == title and cells_of(lines[1]).join(" ") == header
  lines[2..].map(line => cells_of(line))
}

// It only handles names that are one word.
pub fn read_report(text: Str) -> Sheet {
  [trips, granted, refused] = text.split_text("\n\n").list() else panic("there are three tables")
  Sheet {
    trips: read_trips(read_table(trips, "Hoist plan", "time way people free below riders")),
    granted: read_table(granted, "Granted", "party down up back guides")
      .map(row => read_granted(row)),
    refused: read_refused(read_table(refused, "Refused", "party why")),
  }
}

test "the tables and the JSON both say all that the sheet does" {
  set_time_limit(120s)
  for seed in 0..1000 {
    for day in [random_day(u64(seed)), contested_day(u64(seed))] {
      sheet = Sheet.new(hoist.plan(day))
      expect read_report(report(sheet)) == sheet
      expect json.decode<Sheet>(sheet.to_json()) == sheet
    }
  }
}
