fn with_rows(rows: Str) -> Schedule { read("{header}\n{rows}", phones: 4, days: 30) }

fn refusal(rows: Str) -> (Int, Problem)? {
  _ = with_rows(rows) catch Refusal(e) { return (e.line, e.problem) }
  none
}

const first_row = "1,06:30,2,land,A1,Rahima,ilish,125,\n"

test "entries play in time order, ties in file order, and names keep the file's order" {
  schedule = with_rows("""
    30,23:59,2,withdraw,B,,,,
    2,00:00,2,correct,B,Jamal,rui,0.01,4  1
    1,6:30,2,land,A,Rahima,ilish,999.99,
    1,06:30,3,land,C,rahima,rui,1.5,
    1,06:30,2,land,B,Jamal,ilish,7,3
    """)

  expect schedule.fishers == ["Jamal", "Rahima", "rahima"] and schedule.species == ["rui", "ilish"]
  expect schedule.entries.map(entry => (entry.at, entry.phone, entry.missed_by))
    == [(390m, 2, []), (390m, 3, []), (390m, 2, [3]), (24h, 2, [4, 1]), (720h - 1m, 2, [])]
  expect schedule.entries.map(entry => entry.action) == [
    :land(Catch { fisher: 1, species: 1, weight: 999.99 }),
    :land(Catch { fisher: 2, species: 0, weight: 1.50 }),
    :land(Catch { fisher: 0, species: 1, weight: 7 }),
    :correct(2, Catch { fisher: 0, species: 0, weight: 0.01 }),
    :withdraw(2),
  ]
}

test "a byte-order mark, quotes, spaces and blank lines make no difference" {
  saved = "\u{feff}\r\n\"day\", time ,phone,action,slip,fisher,species,kg,missed_by\r\n  \r\n"
    + ",,,,,,,,\r\n 1 ,06:30,2,land,A1, \"Rahima\" ,\" ilish \",125, "
  expect read(saved, phones: 4, days: 30) == with_rows(first_row)
}

test "a wrong header is refused" {
  text = each("", "\n", first_row, "{header},note", header.upper_ascii(), "\"{header}\"")
  expect read(text, phones: 4, days: 30) fails Refusal { problem: :wrong_header, .. }
}

test refusal {
  "1,06:30,2,land,A1,Rahima,ilish,125"        => (2, :wrong_cell_count)
  "1,06:30,2,land,A1,Rahima,ilish,12,5,"      => (2, :wrong_cell_count)
  "0,06:30,2,land,A1,Rahima,ilish,125,"       => (2, :bad_day)
  "31,06:30,2,land,A1,Rahima,ilish,125,"      => (2, :bad_day)
  ",06:30,2,land,A1,Rahima,ilish,125,"        => (2, :bad_day)
  "1,,2,land,A1,Rahima,ilish,125,"            => (2, :bad_time)
  "1,06:30,0,land,A1,Rahima,ilish,125,"       => (2, :bad_phone)
  "1,06:30,5,land,A1,Rahima,ilish,125,"       => (2, :bad_phone)
  "1,06:30,2,Land,A1,Rahima,ilish,125,"       => (2, :bad_action)
  "1,06:30,2,land, ,Rahima,ilish,125,"        => (2, :no_slip)
  "1,06:30,2,land,A1,,ilish,125,"             => (2, :no_fisher)
  "1,06:30,2,correct,A1,Rahima,,125,"         => (2, :no_species)
  "1,06:30,2,land,A1,Rahima,ilish,,"          => (2, :bad_weight)
  "1,06:30,2,withdraw,A1,Rahima,,,"           => (2, :withdrawal_has_catch)
  "1,06:30,2,withdraw,A1,,ilish,,"            => (2, :withdrawal_has_catch)
  "1,06:30,2,withdraw,A1,,,125,"              => (2, :withdrawal_has_catch)
  "1,06:30,2,land,A1,Rahima,ilish,125,1 2"    => (2, :bad_missed_by)
  "1,06:30,2,land,A1,Rahima,ilish,125,5"      => (2, :bad_missed_by)
  "1,06:30,2,land,A1,Rahima,ilish,125,1;3"    => (2, :bad_missed_by)
  "\n1,06:30,2,land,A1,\"ab\n\",rui,1,\n \nx" => (6, :wrong_cell_count)
}

test "a row that can't follow those before it in time is refused" {
  withdrawal = "1,07:00,2,withdraw,A1,,,,\n"
  expect refusal(first_row + withdrawal) is none
  expect refusal("1,07:00,3,land,A1,Jamal,rui,1,\n" + first_row) == (2, :landed_twice)
  expect refusal(first_row + withdrawal + "2,06:30,2,land,A1,Jamal,rui,1,") == (4, :landed_twice)
  expect refusal("1,06:30,2,withdraw,A1,,,,\n" + first_row) == (2, :not_landed)
  expect refusal(first_row + "1,07:00,2,correct,a1,Jamal,rui,1,") == (3, :not_landed)
  expect refusal(first_row + withdrawal + withdrawal) == (4, :withdrawn)
  expect refusal(first_row + "1,07:00,1,withdraw,A1,,,,") == (3, :other_phone)
}

test "a book has room for 10,000 fishers and 100 species" {
  fishers = List.filled_by(10_001, i => "1,06:30,2,land,{i},fisher {i},rui,1,").join("\n")
  species = List.filled_by(101, i => "1,06:30,2,land,{i},Jamal,fish {i},1,").join("\n")
  expect refusal(fishers) == (10_002, :too_many_fishers)
  expect refusal(species) == (102, :too_many_species)
}

test time_of_day {
  "00:00"    => 0s
  "6:05"     => 365m
  "23:59"    => 1439m
  "24:00"    => none
  "12:60"    => none
  "12:5"     => none
  ":30"      => none
  "-0:30"    => none
  "06:30:00" => none
}

test weight_in {
  "0.01"                  => 0.01
  "12.5"                  => 12.50
  "999.99"                => 999.99
  "0.00"                  => none
  "1000"                  => none
  "1.500"                 => none
  "1e2"                   => none
  "+5"                    => none
  "."                     => none
  "1.."                   => none
  "999999999999999999999" => none
}

test "no cell crashes the reader" (at: u8, cell: Text) {
  var cells = first_row.split(',').map(each => "{each}")
  cells[Int(at) % cells.size] = cell
  _ = with_rows(cells.join(",")) catch _ { return }
}

table Piece       | text: Str {
  letter          | "র"
  accented_letter | "à"  // This ends in the same byte as a no-break space.
  space           | " "
  tab             | "\t"
  no_break_space  | "\u{a0}"
  line_feed       | "\n"
  carriage_return | "\r"
}

type Pieces = List<Piece> where it.size <= 6

test "a slip or a name runs from its first letter to its last, on one line" (pieces: Pieces) {
  (column, empty, broken) = each(
    (4, Problem.no_slip, "slip has a line break"),
    (5, Problem.no_fisher, "fisher has a line break"),
    (6, Problem.no_species, "species has a line break"),
  )

  var cells = first_row.split(',').map(cell => "{cell}")
  cells[column] = "\"{pieces.map(piece => piece.text).join("")}\""
  typed = cells.join(",")
  first = pieces.find_where(piece => piece is :letter | :accented_letter) else 0
  last = pieces.find_last_where(piece => piece is :letter | :accented_letter) else -1
  name = pieces[first..last + 1]
  if name.is_empty() {
    expect refusal(typed) == (2, empty)
  } else if name.any(piece => piece is :line_feed | :carriage_return) {
    expect refusal(typed) is some((2, problem)) and "{problem.message}".starts_with(broken)
  } else {
    // A correction that spells it plainly finds the same slip, and adds no second name.
    cells[3] = "correct"
    cells[column] = name.map(piece => piece.text).join("")
    schedule = with_rows(typed + cells.join(","))
    expect schedule.fishers == [cells[5]] and schedule.species == [cells[6]]
  }
}
