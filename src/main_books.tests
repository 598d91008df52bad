// What the command prints with --book: the report, the statement, how cells are read, and when
// texts are sent.
import server/scenarios { CommandResult }
import ./main { header, perfect_pair, run_book, with_tool }

const readme: [u8] = embed "../README.md"

// Whether README.md has this text indented, between blank lines.
fn is_in_readme(text: Str) -> Bool {
  block = text.lines().map(line => "    {line}").join("\n").replace("\n    \n", "\n\n")
  readme.contains("\n\n{block}\n\n")
}

test "README.md's example runs as it's shown" with scenarios {
  rows = """
    1,06:30,2,land,A1,Rahima,ilish,125,
    1,06:40,2,land,A2,Jamal,rui,4,1
    1,06:45,3,land,B1,Rahima,ilish,3.25,
    1,06:50,3,land,B2,Jamal,boal,6,
    1,07:00,2,correct,A1,Rahima,ilish,12.5,1 3
    1,07:10,3,withdraw,B2,,,,1

    """

  expect is_in_readme(header + rows)
  with_tool(() => {
    for arguments in ["--phones 3", "--phones 3 --statement"] {
      run = run_book(arguments, header + rows)
      expect run.exit_code == 0 and is_in_readme(run.stdout)
    }
  })
}

test "a book's report has what was recovered, the totals and the bill" with scenarios {
  rows = """
    1,07:43,1,land,A1,Jamal,pangas,11.6,2
    1,17:29,2,land,B1,Abdul Karim,katla,17.40,1

    """

  stdout = """
    Recovered catches
    when         by phone  record    fisher       species     kg
    day 1 09:59         2  01-00001  Jamal        pangas   11.60
    day 1 18:45         1  02-00001  Abdul Karim  katla    17.40

    Totals on the office's phone
    fisher          kg
    Jamal        11.60
    Abdul Karim  17.40

    Message costs
    phone  texts  lost  longest  taka
    1          2     0       60  1.00
    2          2     0       71  1.00
    all        4     0       71  2.00
    Texting the whole list to each phone would take 1 text, or 0.50 taka, if none was lost.

    The phones fell silent at day 1 18:47.
    Every phone has the book's 2 catches.

    """

  with_tool(() => {
    run = run_book("{perfect_pair} --battery 0", header + rows)
    expect run.exit_code == 0 and run.stdout == stdout and run.stderr == ""
  })
}

test "a book's report lists every fisher that it names, and counts slips not withdrawn"
    with scenarios {
  rows = """
    2,07:15,2,correct,A1,Jamal,rui,12.5,1
    1,06:30,2,land,A1,Rahima,ilish,125,
    1,06:40,3,land,B1,Shefali,ilish,4,
    1,09:00,3,withdraw,B1,,,,4
    """

  with_tool(() => {
    run = run_book("", header + rows)
    expect run.exit_code == 0 and run.stdout.ends_with("\nEvery phone has the book's 1 catch.\n")
    expect run.stdout.contains("fisher      kg\nJamal    12.50\nRahima    0.00\nShefali   0.00\n")
  })
}

// The office gets both landings, and misses the change to each.
pub const missed_changes = """
  1,06:00,2,land,A1,Rahima,ilish,125,
  1,06:00,2,land,A2,Jamal,rui,4,
  1,06:30,2,correct,A1,Rahima,ilish,12.5,1
  1,06:30,2,withdraw,A2,,,,1

  """

test "a book's report marks the changes that were recovered" with scenarios {
  stdout = """
    Recovered catches
    when         by phone  record    fisher  species     kg
    day 1 07:46         1  02-00001  Rahima  ilish    12.50  correction
    day 1 07:46         1  02-00002                          withdrawal

    Totals on the office's phone
    fisher     kg
    Rahima  12.50
    Jamal    0.00

    Message costs
    phone  texts  lost  longest  taka
    1          1     0       12  1.25
    2          1     0      103  1.25
    all        2     0      103  2.50
    Texting the whole list to each phone would take 1 text, or 1.25 taka, if none was lost.

    The phones fell silent at day 1 07:48.
    Every phone has the book's 1 catch.

    """

  with_tool(() => {
    run = run_book("{perfect_pair} --battery 0 --price 1.25", header + missed_changes)
    expect run == CommandResult { stdout }
  })
}

test "if every text is lost, the report says which changes the office lacks" with scenarios {
  stdout = """
    day 1 07:30  2 -> 1: 8 evaluations of snapshot 5 (103 characters), lost
    day 1 08:00  1 -> 2: 5 evaluations of snapshot 2 (71 characters), lost
    day 1 08:30  2 -> 1: 8 evaluations of snapshot 5 (103 characters), lost
    day 1 09:00  1 -> 2: 5 evaluations of snapshot 2 (71 characters), lost
    day 1 10:30  2 -> 1: 8 evaluations of snapshot 5 (103 characters), lost
    day 1 11:00  1 -> 2: 5 evaluations of snapshot 2 (71 characters), lost
    day 1 14:30  2 -> 1: 8 evaluations of snapshot 5 (103 characters), lost
    day 1 15:00  1 -> 2: 5 evaluations of snapshot 2 (71 characters), lost
    day 1 22:30  2 -> 1: 8 evaluations of snapshot 5 (103 characters), lost
    day 1 23:00  1 -> 2: 5 evaluations of snapshot 2 (71 characters), lost
    day 2 06:30  2 -> 1: 8 evaluations of snapshot 5 (103 characters), lost
    day 2 07:00  1 -> 2: 5 evaluations of snapshot 2 (71 characters), lost
    day 2 14:30  2 -> 1: 8 evaluations of snapshot 5 (103 characters), lost
    day 2 15:00  1 -> 2: 5 evaluations of snapshot 2 (71 characters), lost
    day 2 22:30  2 -> 1: 8 evaluations of snapshot 5 (103 characters), lost
    day 2 23:00  1 -> 2: 5 evaluations of snapshot 2 (71 characters), lost

    No catch was recovered by text.

    Totals on the office's phone
    fisher      kg
    Rahima  125.00
    Jamal     4.00

    Message costs
    phone  texts  lost  longest  taka
    1          8     8       71  4.00
    2          8     8      103  4.00
    all       16    16      103  8.00
    Texting the whole list to each phone would take 1 text, or 0.50 taka, if none was lost.

    Time ran out at day 3 00:00.
    Phone 1 still lacks 1 correction and 1 withdrawal.

    """

  with_tool(() => {
    run = run_book("--phones 2 --loss 100 --battery 0 --days 2 --timeline", header + missed_changes)
    expect run == CommandResult { exit_code: 1, stdout }
  })
}

test "a book's statement is that of the corrected book, on a bad network" with scenarios {
  rows = """
    1,06:30,2,land,A1,Rahima,ilish,125,1 3
    1,06:40,2,land,A2,Rahima,ilish,3.25,
    1,06:40,2,land,A3,Rahima,ilish,3.25,1 3 4
    1,07:00,3,land,B1,Jamal,rui,8,
    1,07:05,3,land,B2,Haripada,boal,6.5,
    1,09:00,2,correct,A1,Rahima,ilish,12.5,1 4
    2,07:15,3,withdraw,B2,,,,1 2 4
    2,08:00,3,correct,B1,Rahima,katla,8,1
    2,08:30,1,land,C1,Jamal,rui,2.05,2 3 4
    3,06:00,2,correct,A2,Rahima,ilish,4,3
    3,18:00,2,correct,A2,Rahima,ilish,3.25,1 3 4

    """

  stdout = """
    fisher,species,catches,kg
    Rahima,ilish,3,19.00
    Rahima,katla,1,8.00
    Jamal,rui,1,2.05

    """

  with_tool(() => {
    run = run_book(
      "--statement --loss 40 --repeats 100 --battery 10 --limit 70 --days 200",
      header + rows,
    )
    expect run.exit_code == 0 and run.stdout == stdout and run.stderr == ""
  })
}

test "with no texts, the office counts the newest version that it was copied" with scenarios {
  rows = """
    1,06:00,2,land,A1,Rahima,ilish,125,
    1,06:30,2,correct,A1,Rahima,ilish,21.5,1
    1,07:00,2,correct,A1,Rahima,ilish,12.5,
    1,07:10,3,land,B1,Jamal,rui,4,1
    1,07:20,3,withdraw,B1,,,,
    1,08:00,3,land,B2,Jamal,katla,3,
    1,08:30,3,withdraw,B2,,,,1
    1,09:00,2,land,A2,Shefali,boal,6,1
    1,09:10,2,correct,A2,Shefali,boal,6.6,
    1,10:00,4,land,D1,Anowara,rui,7,
    1,10:10,4,correct,D1,Anowara,rui,7.7,1
    1,10:20,4,withdraw,D1,,,,

    """

  stdout = """
    fisher,species,catches,kg
    Rahima,ilish,1,12.50
    Jamal,katla,1,3.00
    Shefali,boal,1,6.60

    """

  with_tool(() => {
    run = run_book("--statement --loss 100 --battery 0 --days 1", header + rows)
    expect run.exit_code == 1 and run.stdout == stdout and run.stderr.contains("incomplete")
  })
}

test "a book may have no entries" with scenarios {
  with_tool(() => {
    expect run_book("--statement", header)
      == CommandResult { stdout: "fisher,species,catches,kg\n" }
    expect run_book("", header).stdout.ends_with("\nEvery phone has the book's 0 catches.\n")
  })
}

test "a book may be as a spreadsheet saves it, and in Bengali" with scenarios {
  rows = """
    2,23:59,4,correct,7,রহিমা,ইলিশ,999.99,1
    1,00:00,4,land,7,"Das, Gopal",rui,1,

    1,12:00,2,land,8, রহিমা ,rui, 0.01 ,1 3
    1,12:00,3,land,9,"Das, Gopal",rui,5,
    1,12:00,3,correct,9,"Das, Gopal",rui,50,1
    1,12:00,3,correct,9,"Das, Gopal",rui,5.5,1
    1,13:00,1,land,10,রহিমা,ইলিশ,999.99,

    """

  stdout = """
    fisher,species,catches,kg
    রহিমা,ইলিশ,2,1999.98
    রহিমা,rui,1,0.01
    "Das, Gopal",rui,1,5.50

    """

  with_tool(() => {
    saved = "\u{feff}{header}{rows}".replace("\n", "\r\n")
    expect run_book("--statement --loss 0 --battery 0", saved) == CommandResult { stdout }
  })
}

test "tabs and line breaks around a name are dropped, but its capitals count" with scenarios {
  rows = """
    ,,,,,,,,
    1,6:30,2,land,A1,\tRahima\t," ilish ",2,1
    1,06:40,2,land,A2,"Rahima\n",ilish,3,
    1,06:50,1,land,B1,rahima,ilish,4,

    """

  stdout = """
    fisher,species,catches,kg
    Rahima,ilish,2,5.00
    rahima,ilish,1,4.00

    """

  with_tool(() => {
    run = run_book("{perfect_pair} --battery 0 --statement", header + rows)
    expect run == CommandResult { stdout }
  })
}

test "a no-break space doesn't split a fisher's total" with scenarios {
  landing = header + "1,06:00,2,land,A1,Rahima,ilish,12.5,\n"
  rows = """
    1,06:10,2,land,A2\u{a0},Rahima\u{a0},\u{a0}ilish,3,1
    1,06:20,3,land,B1,"Das, Gopal\u{a0} ",rui,4,
    1,07:00,2,correct,A2,\u{a0} Rahima,ilish\u{a0},3.5,1

    """

  stdout = "fisher,species,catches,kg\nRahima,ilish,2,16.00\n\"Das, Gopal\",rui,1,4.00\n"
  with_tool(() => {
    expect run_book("--statement --loss 0 --battery 0", landing + rows) == CommandResult { stdout }
  })
}

test "with no quiet spell, the office waits 24 hours to offer" with scenarios {
  rows = """
    1,00:00,1,land,A1,Rahima,rui,1.5,2
    1,01:50,1,land,A2,Rahima,rui,1.5,2
    1,03:40,1,land,A3,Rahima,rui,1.5,2
    1,05:30,1,land,A4,Rahima,rui,1.5,2
    1,07:20,1,land,A5,Rahima,rui,1.5,2
    1,09:10,1,land,A6,Rahima,rui,1.5,2
    1,11:00,1,land,A7,Rahima,rui,1.5,2
    1,12:50,1,land,A8,Rahima,rui,1.5,2
    1,14:40,1,land,A9,Rahima,rui,1.5,2
    1,16:30,1,land,A10,Rahima,rui,1.5,2
    1,18:20,1,land,A11,Rahima,rui,1.5,2
    1,20:10,1,land,A12,Rahima,rui,1.5,2
    1,22:00,1,land,A13,Rahima,rui,1.5,2
    1,23:50,1,land,A14,Rahima,rui,1.5,2

    """

  stdout = """
    day 2 00:00  1 -> 2: 13 evaluations of snapshot 14 (156 characters)
    day 2 00:16  2 -> 1: asks for 13 more of snapshot 14 (23 characters)
    day 2 00:17  1 -> 2: 13 evaluations of snapshot 14 (156 characters)
    day 2 00:33  phone 2 recovers 14 catches
    day 2 00:33  2 -> 1: confirms snapshot 14 (12 characters)

    fisher,species,catches,kg
    Rahima,rui,14,21.00

    """

  with_tool(() => {
    run = run_book("{perfect_pair} --battery 0 --timeline --statement", header + rows)
    expect run == CommandResult { stdout }
  })
}

test "a phone that died owing an answer gives it 15 minutes after it's back on" with scenarios {
  stdout = """
    day 1 00:00  phone 1's battery dies
    day 1 00:05  phone 1 is back on
    day 1 04:03  phone 1's battery dies
    day 1 04:08  phone 1 is back on
    day 1 05:40  phone 1's battery dies
    day 1 05:45  phone 1 is back on
    day 1 09:06  phone 1's battery dies
    day 1 09:11  phone 1 is back on
    day 1 10:59  phone 2's battery dies
    day 1 11:04  phone 2 is back on
    day 1 11:31  phone 1's battery dies
    day 1 11:36  phone 1 is back on
    day 1 12:40  phone 2's battery dies
    day 1 12:45  phone 2 is back on
    day 1 18:48  phone 1's battery dies
    day 1 18:53  phone 1 is back on
    day 1 21:00  2 -> 1: 4 evaluations of snapshot 1 (60 characters)
    day 1 21:05  phone 1's battery dies
    day 1 21:10  phone 1 is back on
    day 1 21:25  phone 1 recovers 1 catch
    day 1 21:25  1 -> 2: confirms snapshot 1 (12 characters)

    fisher,species,catches,kg
    Rahima,ilish,1,12.50

    """

  with_tool(() => {
    arguments = "{perfect_pair} --battery 20 --recharge 5m --statement --timeline --seed 55"
    rows = "1,20:00,2,land,A1,Rahima,ilish,12.5,1\n"
    expect run_book(arguments, header + rows) == CommandResult { stdout }
  })
}
