// Days and plans to keep that are rejected, or can't be read.
import server/scenarios { CommandResult, run_command }
import ../main { expect_mistake, morning, with_tool }
import ../samples { at, museum_day, party, sheet_of, tour }

test "a mistake in the day exits with 1, and a file that can't be read with 2" with scenarios {
  with_tool(() => {
    expect run_command("", input: morning.replace(`"percent": 60`, `"percent": 80`))
      == CommandResult { exit_code: 1, stderr: "hoist: the contracts' shares add up to 105%\n" }
    expect run_command("", input: morning.replace(`"11:30"}`, `"noon"}`)) == CommandResult {
      exit_code: 1,
      stderr: "hoist: \"guides[1].until\": must be a time from 00:00 to 47:59\n",
    }

    expect run_command("x")
      == CommandResult { exit_code: 2, stderr: "hoist: \"x\": no such file or folder\n" }
  })
}

test "a crew with children is a mistake" with scenarios {
  scouts = party("scouts", :crew, 1, 17, "09:00", "09:00", stay: 50)
  day = museum_day([scouts], guides: [])
  expect_mistake(day, "request scouts is a crew, and can't have children")
}

test "a plan to keep that disagrees with itself exits with 1, and names the party" with scenarios {
  day = museum_day([tour("coach", 15)])
  var earlier = sheet_of(day)
  earlier.granted[0].times.down = [at("09:30")]
  problem = "the trips and grants to keep disagree about the cages of coach"
  expect_mistake(day, problem, to_keep: earlier)
}

test "a plan to keep in another form exits with 1, and one that can't be read with 2"
    with scenarios {
  with_tool(() => {
    problem = "line 2: the name at column 3 isn't allowed here"
    expect run_command("--keep day.json day.json") == CommandResult {
      exit_code: 1,
      stderr: "hoist: the plan to keep isn't as --json prints it: {problem}\n",
    }

    expect run_command("--keep x day.json")
      == CommandResult { exit_code: 2, stderr: "hoist: \"x\": no such file or folder\n" }
  })
}
