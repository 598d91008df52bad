// Reads the cooperative's landing book, and refuses one that can't be played.
import csv
import ./landings { Action, Entry, PhoneCount, Schedule }
import ./record { Catch, Fisher, Kg, PhoneId, Serial, Species, Weight }
import ./version

// This is a LogLine so that a refusal gives it without quotes.
const header: LogLine = "day,time,phone,action,slip,fisher,species,kg,missed_by"
const no_break_space = "\u{a0}"

pub data Refusal { line: Size, problem: Problem }

pub table Problem      | message: LogLine {
  wrong_header         | "the header has to be {header}"
  wrong_cell_count     | "a row has to have 9 cells"
  bad_day              | "day has to be from 1 to --days"
  bad_time             | "time has to be from 00:00 to 23:59"
  bad_phone            | "phone has to be from 1 to --phones"
  bad_action           | "action has to be land, correct or withdraw"
  no_slip              | "slip is empty"
  no_fisher            | "fisher is empty"
  no_species           | "species is empty"
  broken_slip          | "slip has a line break inside it, perhaps from a stray quote"
  broken_fisher        | "fisher has a line break inside it, perhaps from a stray quote"
  broken_species       | "species has a line break inside it, perhaps from a stray quote"
  bad_weight           | "kg has to be from 0.01 to 999.99, with two decimals at most"
  withdrawal_has_catch | "withdraw has to leave fisher, species and kg empty"
  bad_missed_by        | "missed_by has to list other phones, separated by spaces"
  too_many_fishers     | "a book can't name over 10,000 fishers"
  too_many_species     | "a book can't name over 100 species"
  landed_twice         | "the slip has already been landed"
  not_landed           | "the slip hasn't been landed yet"
  withdrawn            | "the slip has already been withdrawn"
  other_phone          | "only the phone that landed a slip may change it"
  too_many_landings    | "a phone can't record over 99999 catches"
  too_many_corrections | "a slip can't be corrected over 100000 times"
}

// What a book calls a slip, a fisher or a species.
type Name = Text where not it.is_empty() and not it.has('\n') and not it.has('\r')

// A row that's right in itself. Whether it can be played depends on those before it in time.
type Row {
  line: Size,
  at: Duration,
  phone: PhoneId,
  slip: Name,
  deed: Deed,
  missed_by: List<PhoneId>,
}

// What a row does to the slip that it labels. An Action needs the slip's serial number too, which
// isn't known until the rows are in time order. `Slips.play` then turns one into the other.
type Deed = land(Catch) | correct(Catch) | withdraw

type RowReader {
  phones: PhoneCount,
  days: Int,
  fishers: Map<Name, Fisher> = Map(),
  species: Map<Name, Species> = Map(),
}

pub fn read(text: Str, phones: PhoneCount, days: Int) -> Schedule {
  strict = csv.repair(text, ',', csv.Leniency { trim_around_quotes: true })
  var lines = csv.reader(strict, ',')
  if not next_row(edit lines) or lines.row.map(cell => trimmed(cell)) != header.split(',').list() {
    fail Refusal { line: lines.line, problem: :wrong_header }
  }

  var reader = RowReader { phones, days }, rows = List<Row>()
  while next_row(edit lines) {
    row = reader.row(lines.line, lines.row.map(cell => trimmed(cell))) catch problem {
      fail Refusal { line: lines.line, problem }
    }

    rows.push(row)
  }

  rows.sort_by(row => row.at)
  Schedule {
    fishers: reader.fishers.keys(),
    species: reader.species.keys(),
    entries: entries_for(rows),
    is_book: true,
  }
}

// A spreadsheet saves a blank line as a row of empty cells.
fn next_row(edit lines: csv.Reader) -> Bool {
  while lines.next() {
    if not lines.row.all(cell => cell.is_blank()) { return true }
  }

  false
}

// Drops any mix of ASCII whitespace and no-break spaces from both ends.
fn trimmed(cell: Str) -> Str {
  var rest = cell.trim()
  while rest.starts_with(no_break_space) or rest.ends_with(no_break_space) {
    rest = rest.trim_prefix(no_break_space).trim_suffix(no_break_space).trim()
  }

  rest
}

fn RowReader.row(edit self, line: Size, cells: [Str]) -> Row {
  [day_cell, time, phone_cell, action, slip_cell, fisher, species, kg, missed] =
    cells else fail Problem.wrong_cell_count
  day = number_in(day_cell, 1, @days) else fail Problem.bad_day
  at = 24h * (day - 1) + (time_of_day(time) else fail Problem.bad_time)
  phone = number_in(phone_cell, 1, @phones) else fail Problem.bad_phone
  slip = name_in(slip_cell, :no_slip, :broken_slip)
  deed: Deed = match action {
    "land" => :land(@landed(fisher, species, kg))
    "correct" => :correct(@landed(fisher, species, kg))
    "withdraw" if fisher.is_empty() and species.is_empty() and kg.is_empty() => :withdraw
    "withdraw" => fail Problem.withdrawal_has_catch
    else => fail Problem.bad_action
  }

  var missed_by = List<PhoneId>()
  for word in missed.words() {
    other = number_in(word, 1, @phones) else fail Problem.bad_missed_by
    if other == phone { fail Problem.bad_missed_by }
    missed_by.push_unique(other)
  }

  Row { line, at, phone, slip, deed, missed_by }
}

// A new name goes at the end of its list.
fn RowReader.landed(edit self, fisher_cell: Str, species_cell: Str, kg: Str) -> Catch {
  fisher = name_in(fisher_cell, :no_fisher, :broken_fisher)
  species = name_in(species_cell, :no_species, :broken_species)
  if not @fishers.has(fisher) {
    @fishers[fisher] = Fisher.of(@fishers.size) else fail Problem.too_many_fishers
  }

  if not @species.has(species) {
    @species[species] = Species.of(@species.size) else fail Problem.too_many_species
  }

  weight = weight_in(kg) else fail Problem.bad_weight
  Catch { fisher: @fishers[fisher], species: @species[species], weight }
}

fn name_in(cell: Str, if_empty: Problem, if_broken: Problem) -> Name {
  if cell.is_empty() { fail if_empty }
  Name.of(cell) else fail if_broken
}

fn number_in(cell: Str, low: Int, high: Int) -> Int? {
  number = try cell.parse_digits(10)
  if low <= number <= high { number } else { none }
}

fn time_of_day(cell: Str) -> Duration? {
  (hours, some(minutes)) = cell.cut(':') else return none
  if hours.size > 2 or minutes.size != 2 { return none }
  1h * (try number_in(hours, 0, 23)) + 1m * (try number_in(minutes, 0, 59))
}

// Kg.read alone would also take a sign, an exponent or more decimals that are zeros.
fn weight_in(cell: Str) -> Weight? {
  if not cell.bytes.all(byte => byte.is_digit() or byte == '.') { return none }
  if cell.cut('.').1 is some(decimals) and decimals.size > 2 { return none }
  weight = try Weight.of(try Kg.read(cell))
  if weight > 0 { weight } else { none }
}

// What the rows so far have done with a slip.
type SlipState { phone: PhoneId, serial: Serial, corrections: Int = 0, is_withdrawn: Bool = false }

type Slips { by_label: Map<Name, SlipState> = Map(), last_serials: Map<PhoneId, Serial> = Map() }

fn entries_for(rows: [Row]) -> List<Entry> {
  var slips = Slips {}, entries = List<Entry>()
  for row in rows {
    action = slips.play(row) catch problem { fail Refusal { line: row.line, problem } }
    entries.push(Entry { at: row.at, phone: row.phone, action, missed_by: row.missed_by })
  }

  entries
}

// A change reaches its slip only if `Phone.record` gives the same serial numbers as are counted
// here. It does, since a phone records its landings in this order, even from paper. It only skips a
// number that an earlier phone with its id has used, and a simulation has no such phone.
fn Slips.play(edit self, row: Row) -> Action {
  if row.deed is :land(landed) {
    if @by_label.has(row.slip) { fail Problem.landed_twice }
    edit serial = @last_serials.get_or_insert(row.phone, 0)
    serial = Serial.of(serial + 1) else fail Problem.too_many_landings
    @by_label[row.slip] = SlipState { phone: row.phone, serial }
    return :land(landed)
  }

  edit slip = @by_label.get(row.slip) else fail Problem.not_landed
  if slip.is_withdrawn { fail Problem.withdrawn }
  if slip.phone != row.phone { fail Problem.other_phone }
  if row.deed is :correct(landed) {
    if slip.corrections == version.max_corrections { fail Problem.too_many_corrections }
    slip.corrections += 1
    return :correct(slip.serial, landed)
  }

  slip.is_withdrawn = true
  :withdraw(slip.serial)
}
