// The command, which reads a book or makes up landings, plays them and prints what happened.
import cli
import csv
import io
import ./bill { Price }
import ./book
import ./landings { PhoneCount, Schedule }
import ./network { Conditions, Percent, Wait }
import ./record
import ./report
import ./simulation { Setup }
import ./statement
import ./timeline
import ./wire { Format, Limit, Tag }

type CatchCount = Int where 0 <= it <= record.max_phones * record.max_serial
type Days = Int where it >= 1

// Simulates phones that reconcile their catch records by text message.
data Options {
  phones: PhoneCount = 4,  // how many phones there are, counting the office's
  book: cli.File?,         // a CSV of landings and changes, to play in place of made-up ones
  catches: CatchCount?,    // how many catches are made up, 500 by default
  missed: Percent?,        // chance that a phone misses a made-up catch, 1 by default
  limit: Limit = 160,      // most characters in one text
  tag: Tag?,               // 1 to 16 letters or digits that begin every text, within the limit
  price: Price = 0.50,     // what one text costs
  loss: Percent = 20,      // chance that a text is lost
  repeats: Percent = 5,    // chance that a text arrives twice
  delay: Wait = 10m,       // longest time that a text takes to arrive
  battery: Percent = 2,    // how often a battery dies in 100 hours of use, on average
  recharge: Wait = 1h,     // how long a dead phone stays off
  days: Days = 30,         // how many days to simulate before giving up
  seed: Int = 1,           // the same seed gives the same run
  timeline: Bool,          // first list every text and every dead battery
  statement: Bool,         // print the office's figures as CSV, in place of the report
}
  where book is none or catches is none and missed is none,
    "--catches and --missed can't be given with --book"

Options is cli.Cli {
  book as "--book FILE",
  missed as "--missed PERCENT",
  tag as "--tag WORD",
  price as "--price TAKA",
  loss as "--loss PERCENT",
  repeats as "--repeats PERCENT"
}

fn Options.setup(self) -> Setup {
  Setup {
    phones: @phones,
    format: Format { limit: @limit, tag: @tag },
    conditions: Conditions { loss: @loss, repeats: @repeats, max_delay: @delay },
    battery: @battery,
    recharge: @recharge,
    deadline: 24h * @days,
    seed: @seed,
  }
}

fn Options.schedule(self) -> Schedule {
  match @book {
    some(file) => book.read(io.read_text(file.path()), @phones, @days)
    none => landings.made_up(@catches else 500, @phones, @missed else 1, @seed)
  }
}

fn main() -> u8 {
  // No text reaches the network that's longer than the limit on the command line.
  claim before network.Network.send(_, sms, _) {
    any cli.read<Options>(_, _, _, _, _) returned given { sms.body.size <= given.limit }
  }

  // And each begins with the tag on the command line, if there is one.
  claim before network.Network.send(_, sms, _) {
    any cli.read<Options>(_, _, _, _, _) returned given {
      wire.begins_with_tag(sms.body, given.tag)
    }
  }

  options = cli.read<Options>("catches") catch e { return cli.report(e) }
  shortest = wire.shortest_limit(options.tag)
  if options.limit < shortest {
    return cli.report(cli.invalid("catches", "--limit must be at least {shortest} with this --tag"))
  }

  schedule = options.schedule() catch e {
    return match e {
      io.Error(reason) => io.report(2, "catches: {reason}")
      csv.ParseError(bad) => io.report(2, "catches: line {bad.line}: {bad.kind.message()}")
      book.Refusal(bad) => io.report(2, "catches: line {bad.line}: {bad.problem.message}")
    }
  }

  outcome = simulation.run(options.setup(), schedule.entries) catch e {
    return io.report(2, "catches: phone {e.phone} can't record over {record.max_serial} catches")
  }

  if options.timeline {
    for event in outcome.events { Console.print(timeline.line(event, options.tag)) }

    Console.print("")
  }

  if options.statement {
    Console.print(statement.text(outcome.office().ledger.tally(), schedule).trim_suffix("\n"))
    if outcome.is_complete() { return 0 }
    return io.report(1, "catches: incomplete: time ran out before every phone had every entry")
  }

  Console.print(report.summary(outcome, schedule, options.price).trim_end())
  if outcome.is_complete() { 0 } else { 1 }
}
