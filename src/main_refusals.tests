// The options and books that the command refuses. book.tests has each rule about a row.
import server/scenarios { CommandResult, run_command }
import ./main { header, run_book, with_tool }
import ./main_books { missed_changes }

fn is_refused(run: CommandResult, reason: Str) -> Bool {
  run.exit_code == 2 and run.stdout == "" and run.stderr.contains(reason)
}

test "an option that's out of range is refused" with scenarios {
  with_tool(() => {
    for option in [
      "--limit=27", "--phones=1", "--phones=100", "--catches=-1", "--loss=101", "--price=-1",
      "--price=0.001", "--delay=-1m", "--days=0",
    ] {
      expect is_refused(run_command(option), option.cut('=').0)
    }
  })
}

test "a tag that isn't 1 to 16 plain letters or digits is refused" with scenarios {
  with_tool(() => {
    for tag in ["PADMA COOP", "", "MeghnaFishers2027", "পদ্মা", "৭", "é", "PADMA ", "A_B", "A\n"] {
      expect is_refused(run_command("--catches 1 --tag '{tag}'"), "--tag: must be 1 to 16")
    }
  })
}

test "a limit that leaves no room for an evaluation after the tag is refused" with scenarios {
  with_tool(() => {
    too_short = run_command("--tag PADMA --limit 33")
    expect is_refused(too_short, "--limit must be at least 34 with this --tag")
    expect is_refused(run_command("--tag PADMA --limit 27"), "--limit: must be at least 28")
  })
}

test "a book that can't be read is refused, and so are options for a made-up day" with scenarios {
  with_tool(() => {
    expect is_refused(run_command("--book book.csv"), "no such file")
    expect is_refused(run_book("", "day,time\n"), "line 1: the header has to be {header}")
    expect is_refused(run_book("--catches 500", header), "can't be given with --book")
    expect is_refused(run_book("--catches 5", header + missed_changes), "--catches")
    expect is_refused(run_book("--missed 1", header), "can't be given with --book")

    scenarios.write_file("book.csv", concat([header, [0xff]]))
    expect is_refused(run_command("--book book.csv"), "UTF-8")
  })
}

test "a wrong row is refused, with its line and the reason" with scenarios {
  landing = header + "1,06:30,2,land,A1,Rahima,ilish,125,\n"
  correction = "09:00,2,correct,A1,Rahima,ilish,12.5,\n"
  with_tool(() => {
    by_another = landing + "1,09:00,1,correct,A1,Rahima,ilish,12.5,\n"
    expect is_refused(run_book("", by_another), "line 3: only the phone that landed")

    too_late = landing + "2,{correction}1,18:00,2,withdraw,A1,,,,\n"
    expect is_refused(
      run_book("--statement", too_late),
      "line 3: the slip has already been withdrawn",
    )

    too_fine =
      header + "1,06:30,2,land,A1,Rahima,ilish,12.5,\n\n1,06:45,2,land,A2,Jamal,rui,3.125,\n"
    expect is_refused(run_book("", too_fine), "line 4: kg has to be")
    expect is_refused(run_book("--days 1 --timeline", landing + "2,{correction}"), "line 3: day")
    expect is_refused(run_book("--phones 2", header + "1,06:30,3,land,A,B,c,1,"), "line 2: phone")
    expect is_refused(run_book("", landing + "1,\"09:00"), "line 3: a quote isn't closed")
  })
}

test "a row that's wrong in itself is named before one that can't be played" with scenarios {
  rows = """
    1,06:00,2,withdraw,A9,,,,
    1,06:10,2,land,A1,Rahima,ilish,2,
    1,24:00,2,land,A2,Jamal,rui,3,

    """

  with_tool(() => {
    expect is_refused(run_book("", header + rows), "line 4: time has to be")
  })
}

test "a slip or a name with a line break inside is refused, at its row's first line"
    with scenarios {
  landing = header + "1,06:00,2,land,A1,Rahima,ilish,12.5,\n"
  with_tool(() => {
    same_fisher = landing + "1,06:10,2,land,A2,\",rui,3,\n1,06:20,2,land,A3,\",boal,4,\n"
    expect is_refused(run_book("--statement", same_fisher), "line 3: fisher has a line break")

    same_species = landing + "\n1,06:10,2,land,A2,Jamal,\",3,\n1,06:20,2,land,A3,Shefali,\",4,\n"
    expect is_refused(run_book("", same_species), "line 4: species has a line break")

    broken_slip = header + "1,06:00,2,land,\"A\r\n1\",Rahima,ilish,12.5,\n"
    expect is_refused(run_book("--statement", broken_slip), "line 2: slip has a line break")
  })
}

test "a name that's just a no-break space is refused" with scenarios {
  landing = header + "1,06:00,2,land,A1,Rahima,ilish,12.5,\n"
  with_tool(() => {
    nameless = landing + "1,06:10,2,land,A2,\u{a0},rui,3,\n"
    expect is_refused(run_book("--statement", nameless), "line 3: fisher is empty")
  })
}
