// These tests run the real main on a simulated machine, with made-up landings. Its other tests are
// in main_books.tests, main_tags.tests and main_refusals.tests, which share the helpers here.
import server/scenarios { CommandResult, run_command }

pub const header = "day,time,phone,action,slip,fisher,species,kg,missed_by\n"

// Two phones on a network that never loses, repeats or delays a text.
pub const perfect_pair = "--phones 2 --loss 0 --repeats 0 --delay 0m"

pub fn with_tool(scene: fn()) { scenarios.run(main, autostart: false, scene) }

pub fn run_book(arguments: Str, text: Str) -> CommandResult {
  scenarios.write_file("book.csv", text)
  run_command("--book book.csv {arguments}")
}

// The texts, lost texts, longest text and taka in the last row of the costs.
pub fn overall_costs(arguments: Str) -> List<Text> {
  output = run_command(arguments).stdout
  row = output.lines().first_where(line => line.starts_with("all ")) else panic("no costs")
  row.words().map(word => "{word}")[1..]
}

test "a run recovers every catch, and its seed repeats it" with scenarios {
  with_tool(() => {
    run = run_command("")
    expect run.exit_code == 0 and run.stderr == ""
    expect run.stdout.starts_with("Recovered catches\n")
    expect run.stdout.ends_with("Every phone has the day's 500 catches.\n")
    expect run_command("--seed 1") == run and run_command("--seed 2") != run
  })
}

test "each fisher's printed total is the sum of what they landed" with scenarios {
  schedule = landings.made_up(500, phones: 4, missed: 1, seed: 1)
  with_tool(() => {
    output = run_command("").stdout
    for fisher, name in schedule.fishers {
      total = record.Kg.units(schedule.entries.sum(entry => {
        if entry.action is :land(landed) and landed.fisher == fisher {
          landed.weight.units
        } else {
          0
        }
      }))

      rows = output.lines().filter(line => line.starts_with(name))
      expect rows.size == 1 and rows[0].trim_prefix(name).trim() == "{total}"
    }
  })
}

test "the limit and the price reach the bill" with scenarios {
  with_tool(() => {
    calm = "--phones 3 --missed 0 --loss 0 --repeats 0 --battery 0"
    expect overall_costs(calm) == ["4", "0", "156", "2.00"]
    expect overall_costs("{calm} --limit 70 --price 1.25") == ["4", "0", "60", "5.00"]
  })
}

test "each option reaches the simulation" with scenarios {
  setup = Setup {
    phones: 3,
    format: Format { limit: 70 },
    conditions: Conditions { loss: 40, repeats: 30, max_delay: 45m },
    battery: 15,
    recharge: 4h,
    deadline: 48h,
    seed: 7,
  }

  schedule = landings.made_up(60, phones: 3, missed: 25, seed: 7)
  story = simulation.run(setup, schedule.entries).events
    .map(event => timeline.line(event, setup.format.tag))
  with_tool(() => {
    arguments = "--phones 3 --limit 70 --loss 40 --repeats 30 --delay 45m --battery 15"
      + " --recharge 4h --days 2 --seed 7 --catches 60 --missed 25 --timeline"
    expect run_command(arguments).stdout.starts_with(story.join("\n") + "\n\n")
  })
}

test "the timeline has each text that's on the bill, and changes nothing else" with scenarios {
  with_tool(() => {
    output = run_command("--timeline").stdout
    expect output.ends_with("\n\n" + run_command("").stdout) and output.contains("battery dies")
    expect overall_costs("")[..2] == ["{output.count(" -> ")}", "{output.count("), lost")}"]
  })
}

test "a day with no catches costs nothing" with scenarios {
  with_tool(() => {
    expect overall_costs("--catches 0") == ["0", "0", "0", "0.00"]
  })
}

test "a run that leaves catches missing exits with 1" with scenarios {
  with_tool(() => {
    run = run_command("--loss 100 --days 2")
    expect run.exit_code == 1
    expect run.stdout.contains("Time ran out at day 3 00:00.\nPhone 1 still lacks")
  })
}

test "a made-up day's statement has each fisher's catches of each species" with scenarios {
  schedule = landings.made_up(60, phones: 4, missed: 1, seed: 1)
  var expected = "fisher,species,catches,kg\n"
  for fisher, name in schedule.fishers {
    for species, fish in schedule.species {
      weights = schedule.entries.filter_map(entry => {
        :land(landed) = entry.action else return none
        if landed.fisher == fisher and landed.species == species {
          landed.weight.units
        } else {
          none
        }
      })

      kg = record.Kg.units(weights.sum())
      if not weights.is_empty() { expected += "{name},{fish},{weights.size},{kg}\n" }
    }
  }

  with_tool(() => {
    expect run_command("--catches 60 --statement") == CommandResult { stdout: expected }
    expect run_command("--catches 60 --statement --timeline").stdout.ends_with("\n\n" + expected)
  })
}

test "a statement says if it's incomplete" with scenarios {
  with_tool(() => {
    run = run_command("--statement --loss 100 --days 2")
    expect run.exit_code == 1 and run.stderr.contains("incomplete")
    expect run.stdout.starts_with("fisher,species,catches,kg\nAbdul Karim,ilish,")
  })
}
