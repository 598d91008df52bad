// What the command prints with --tag.
import server/scenarios { CommandResult, run_command }
import ./main { header, overall_costs, perfect_pair, run_book, with_tool }

test "a tag counts toward the limit" with scenarios {
  with_tool(() => {
    for (limit, longest) in [(34, "34"), (160, "152"), (162, "162"), (5000, "994")] {
      expect overall_costs("--catches 100 --tag PADMA --limit {limit}")[2] == longest
    }
  })
}

test "the timeline and the bill give each text's length with its tag" with scenarios {
  rows = """
    1,07:43,1,land,A1,Jamal,pangas,11.6,2
    1,17:29,2,land,B1,Abdul Karim,katla,17.40,1

    """

  stdout = """
    day 1 09:43  1 -> 2: 4 evaluations of snapshot 1 (66 characters)
    day 1 09:59  phone 2 recovers 1 catch
    day 1 09:59  2 -> 1: confirms snapshot 1 (18 characters)
    day 1 18:29  2 -> 1: 5 evaluations of snapshot 2 (77 characters)
    day 1 18:45  phone 1 recovers 1 catch
    day 1 18:45  1 -> 2: confirms snapshot 2 (18 characters)

    Recovered catches
    when         by phone  record    fisher       species     kg
    day 1 09:59         2  01-00001  Jamal        pangas   11.60
    day 1 18:45         1  02-00001  Abdul Karim  katla    17.40

    Totals on the office's phone
    fisher          kg
    Jamal        11.60
    Abdul Karim  17.40

    Message costs
    phone  texts  lost  longest  taka
    1          2     0       66  1.00
    2          2     0       77  1.00
    all        4     0       77  2.00
    Texting the whole list to each phone would take 1 text, or 0.50 taka, if none was lost.

    The phones fell silent at day 1 18:47.
    Every phone has the book's 2 catches.

    """

  with_tool(() => {
    arguments = "{perfect_pair} --battery 0 --timeline --tag PADMA"
    expect run_book(arguments, header + rows) == CommandResult { stdout }
  })
}

test "a tagged text that's lost costs the usual price" with scenarios {
  rows = """
    1,18:00,2,land,A1,Rahima,ilish,12.5,1

    """

  stdout = """
    day 1 19:00  2 -> 1: 4 evaluations of snapshot 1 (77 characters), lost
    day 1 20:00  2 -> 1: 4 evaluations of snapshot 1 (77 characters), lost
    day 1 22:00  2 -> 1: 4 evaluations of snapshot 1 (77 characters), lost

    No catch was recovered by text.

    Totals on the office's phone
    fisher    kg
    Rahima  0.00

    Message costs
    phone  texts  lost  longest  taka
    1          0     0        0  0.00
    2          3     3       77  1.50
    all        3     3       77  1.50
    Texting the whole list to each phone would take 1 text, or 0.50 taka, if none was lost.

    Time ran out at day 2 00:00.
    Phone 1 still lacks 1 catch.

    """

  with_tool(() => {
    arguments = "--phones 2 --loss 100 --battery 0 --days 1 --timeline --tag MeghnaFishers027"
    expect run_book(arguments, header + rows) == CommandResult { exit_code: 1, stdout }
  })
}

test "whole lists are priced as tagged texts" with scenarios {
  with_tool(() => {
    run = run_command("--tag PADMA")
    expect run.exit_code == 0 and run.stdout.contains("would take 126 texts, or 63.00 taka")
  })
}

test "phones read each other's tagged texts, on a bad network" with scenarios {
  rows = """
    1,06:30,2,land,A1,Rahima,ilish,125,1 3
    1,07:00,3,land,B1,Jamal,rui,8,1
    1,07:05,3,land,B2,Jamal,boal,6.5,
    1,09:00,2,correct,A1,Rahima,ilish,12.5,1 4
    2,07:15,3,withdraw,B2,,,,1 2 4

    """

  stdout = """
    fisher,species,catches,kg
    Rahima,ilish,1,12.50
    Jamal,rui,1,8.00

    """

  with_tool(() => {
    arguments = "--statement --loss 40 --repeats 100 --battery 10 --days 200 --tag Padma2"
    expect run_book(arguments, header + rows) == CommandResult { stdout }
  })
}

test "a made-up day can have a tag" with scenarios {
  stdout = """
    day 1 11:11  2 -> 1: 13 evaluations of snapshot 10 (158 characters)
    day 1 11:27  phone 1 recovers 5 catches
    day 1 11:27  1 -> 2: confirms snapshot 10 (14 characters)
    day 1 13:08  2 -> 1: 13 evaluations of snapshot 14 (158 characters)
    day 1 13:24  phone 1 recovers 2 catches
    day 1 13:24  1 -> 2: confirms snapshot 14 (14 characters)
    day 1 18:54  2 -> 1: 13 evaluations of snapshot 26 (158 characters)
    day 1 19:10  phone 1 recovers 3 catches
    day 1 19:10  1 -> 2: confirms snapshot 26 (14 characters)
    day 1 21:10  1 -> 2: 13 evaluations of snapshot 30 (158 characters)
    day 1 21:26  phone 2 recovers 4 catches
    day 1 21:26  2 -> 1: confirms snapshot 30 (14 characters)

    fisher,species,catches,kg
    Abdul Karim,ilish,1,9.40
    Abdul Karim,katla,1,17.40
    Abdul Karim,boal,1,3.20
    Abdul Karim,chingri,1,8.70
    Anowara,rui,1,2.00
    Anowara,katla,1,11.15
    Anowara,chingri,1,7.85
    Babul Mia,rui,1,20.00
    Babul Mia,katla,1,14.20
    Gopal Das,rui,2,10.10
    Gopal Das,pangas,1,6.35
    Gopal Das,boal,3,43.10
    Haripada,ilish,1,18.55
    Haripada,rui,1,15.80
    Haripada,katla,1,19.05
    Haripada,pangas,1,14.10
    Haripada,boal,1,7.75
    Haripada,chingri,1,10.45
    Jamal,rui,1,18.15
    Jamal,katla,1,6.40
    Jamal,pangas,1,11.60
    Rahima,ilish,1,6.00
    Shefali,ilish,1,11.95
    Shefali,rui,1,13.80
    Shefali,katla,1,4.50
    Shefali,pangas,1,8.10
    Shefali,boal,1,12.10

    """

  with_tool(() => {
    arguments = "{perfect_pair} --battery 0 --catches 30 --missed 50 --timeline --statement --tag 7"
    expect run_command(arguments) == CommandResult { stdout }
  })
}
