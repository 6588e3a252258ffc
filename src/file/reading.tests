import random
import unicode
import ../samples {
  Sample, Slack, Step, bale, bales_from, micron_and_strength_limits, micron_limits,
}
import ./saving { with_lots }

pub const header = "bale,brand,weight,micron,declarations\n"

pub fn read_text(text: Str, lot_column: LotColumn = :ordinary) -> List<Bale> {
  read_bales(text, micron_limits(1, 1).tests, ["Shed"], lot_column)
}

fn refusal(text: Str, lot_column: LotColumn = :ordinary) -> Text {
  _ = read_text(text, lot_column) catch e { return "{e.line}: {e.problem.message()}" }
  "accepted"
}

test "a spreadsheet's export is read, whatever the order and case of its columns" {
  text = "\u{feff}Brand, MICRON ,shed,Declarations,Bale,Weight,\r\n"
    + "A , 18.5,north,\"dark fibers; twine, blue;;dark fibers\",7,190.5,\r\n"
    + ",,,,,,\r\n\r\n"
    + "B,,south, ,7,100,\r\n"
  expect read_text(text) == [
    bale(18.5, weight: 190.5, declared: "dark fibers;twine, blue", id: "7"),
    bale(none, brand: "B", id: "7"),
  ]
  expect read_text(header).is_empty()
}

test "a blank row is skipped, whatever its length and wherever it is" {
  text = each(
    ",,,,\n{header}1,A,100,18,\n",  // A spreadsheet whose first row is empty.
    "{header}1,A,100,18,\n \n",
    "{header},,\n1,A,100,18,\n",
  )
  expect read_text(text) == [bale(18)]
}

test "spaces around a quoted cell are dropped" {
  expect read_text("{header}1, A, 100, 18, \"twine, blue\" \n")
    == [bale(18, declared: "twine, blue")]
}

test "every column has to be accounted for" {
  expect refusal("") == `1: there's no column called "bale"`
  expect refusal("bale,brand,weight,micron,faults\n")
    == `1: there's no column called "declarations"`
  expect refusal("bale,brand,weight,declarations\n") == `1: there's no column called "micron"`
  expect refusal("yield,{header}")
    == `1: the column "yield" needs either a --tolerance or an --ignore`
  expect refusal(",{header}twine,1,A,100,18,\n")
    == "2: there's a value in a column that has no heading"
  expect read_text("Declarations,{header}") fails InvalidFile {
    line: 1,
    problem: :not_csv(:duplicate_column),
  }
}

test "a bale needs an id and a brand, and can't be entered twice" {
  expect refusal("{header} ,A,100,18,\n") == "2: the bale is blank"
  expect refusal("{header}1,,100,18,\n") == "2: the brand is blank"
  expect refusal("{header}1,A,100,18,\n\n1, A,120,19,\n") == "4: A bale 1 is already on line 2"
}

test "a bale can't be entered twice in spellings that look the same" {
  again = each(
    "1,MA\u{304}ORI HILL",         // The macron is a character of its own.
    "1,M\u{100}ORI\u{a0}HILL",     // The space is a no-break one.
    "1\u{200b},M\u{100}ORI HILL",  // The id ends in a space of no width.
  )
  expect refusal("{header}1,M\u{100}ORI HILL,100,18,\n{again},100,18,\n")
    == "3: M\u{100}ORI HILL bale 1 is already on line 2"
}

// No two of these are one farm, or one bale of a farm, however alike they are.
const farms: List<Text> = ["Kia Ora", "KiaOra", "0Kia Ora", "Māori Hill", "Maori Hill"]
const numbers: List<Text> = ["7", "70", "0", "0 7", "a7", "a07", "7a", "7é", "a"]

// A row of the file. `farm` and `number` say which bale it really is.
data Entry { farm: Int, number: Int, brand: Text, id: Text }

fn drawn_entry(edit rng: random.Rng) -> Entry {
  farm = rng.below(farms.size)
  number = rng.below(numbers.size)
  brand = farms[farm]
  id = "0".repeat(rng.below(3)) + numbers[number]
  Entry {
    farm,
    number,
    brand: match rng.below(12) {
      0 => unicode.upper(brand)
      1 => unicode.lower(brand)
      else => brand
    },
    id: if rng.below(2) == 0 { unicode.upper(id) } else { id },
  }
}

fn first_clash(entries: [Entry]) -> Text? {
  for at, entry in entries {
    for before, other in entries[..at] {
      if other.farm == entry.farm and other.brand != entry.brand {
        return "{at + 2}: the brand {entry.brand} is written {other.brand} on line {before + 2}"
      }
    }

    for before, other in entries[..at] {
      if other.farm == entry.farm and other.number == entry.number {
        spelling = if other.id == entry.id { "" } else { ", as {other.id}" }
        return "{at + 2}: {entry.brand} bale {entry.id} is already on line {before + 2}{spelling}"
      }
    }
  }

  none
}

test "a file is refused just when it has a farm two ways, or a bale twice" (seed: u32) {
  var rng = random.new(seed)
  for count in 2..12 {
    entries = List.filled_by(count, _ => drawn_entry(edit rng))
    text = header + entries.map(entry => "{entry.id},{entry.brand},100,18,\n").join("")
    if first_clash(entries) is some(message) {
      expect refusal(text) == message
    } else {
      expect read_text(text) == entries.map(entry => bale(18, brand: entry.brand, id: entry.id))
    }
  }
}

test "a cell that looks blank declares nothing" {
  expect read_text("{header}1,A,100,18,\u{200b}\n") == [bale(18)]
}

const clean_entries: List<Text> = ["", "none", "nil", "no\u{ad}ne", "nil\u{200b}"]

const declaring_entries: List<Text> = [
  "wire", "none seen", "n/a", "no", "-", "0", "nil.", "nil nil", "none, wire", "vanilla", "níl",
]

test "a cell declares each entry but a bare none or nil, and is saved as written" (seed: u32) {
  var rng = random.new(seed), entries = List<Text>(), declared = List<Text>()
  for _ in 0..1 + rng.below(4) {
    is_clean = rng.below(3) > 0
    choices = if is_clean { clean_entries } else { declaring_entries }
    entry = choices[rng.below(choices.size)].char_list()
      .map(char => if rng.below(2) == 0 { unicode.upper("{char}") } else { "{char}" })
      .join("")
    if not is_clean { declared.push_unique(entry) }
    entries.push(" ".repeat(rng.below(2)) + entry + "\u{a0}".repeat(rng.below(2)))
  }

  cell = entries.join(";")
  text = "{header}1,A,100,18,\"{cell}\"\n"
  expect read_text(text)[0].declarations == declared
  expect csv.rows(with_lots(text, [none]), ',')[1][5] == cell
}

test "a bad weight is refused" {
  weight = each("0", "-5", "1000000.001", "100.0005", "190kg", "99999999999999999999")
  expect read_text("{header}1,A,{weight},18,\n") fails InvalidFile {
    line: 2,
    problem: :bad_weight(_),
  }
}

test "a bad result is refused, and never rounded" {
  micron = each("18.0005", "1000000.001", "-1000000.001", "NaN", "n/a", "-", "\"18,5\"")
  expect read_text("{header}1,A,100,{micron},\n") fails InvalidFile {
    line: 2,
    problem: :bad_result(_, _),
  }
}

test "a row that's cut short is refused" {
  expect read_text("{header}1,A,100,18") fails InvalidFile {
    line: 2,
    problem: :not_csv(:wrong_cell_count),
  }
}

test "an unclosed quote or an extra comma can't swallow a bale or a declaration" {
  expect read_text(
    "{header}1,A,100,18,{each("", " ")}\"twine\n2,A,100,18,wire 6\"\n"
  ) fails InvalidFile { line: 2, problem: :line_break_in_cell }

  expect read_text("{header}1,A,100,18,twine,dark fibers\n") fails InvalidFile {
    line: 2,
    problem: :not_csv(:wrong_cell_count),
  }
}

test "bales that are written out read back the same" (samples: List<Sample>) {
  bales = bales_from(samples)
  var text = "strength,{header}"
  for each_bale in bales {
    results = each_bale.results.map(reading => reading?.text() else "")
    text.add("{results[1]},{each_bale.id},{each_bale.brand},{each_bale.weight},{results[0]},")
    text.add("{each_bale.declarations.join(";")}\n")
  }

  tests = micron_and_strength_limits(1, 1).tests
  expect read_bales(text, tests, []) == bales
}

// How one row is written. It has a blank row of `blank_cells` above it, if that's given.
pub data Layout { blank_cells: Step?, is_quoted: Bool, spaces_before: Slack, spaces_after: Slack }

pub fn laid_out(row: Str, layout: Layout) -> Text {
  quote = if layout.is_quoted { "\"" } else { "" }
  written = row.split(',').map(text => {
    " ".repeat(layout.spaces_before) + "{quote}{text}{quote}" + " ".repeat(layout.spaces_after)
  })

  "{written.join(",")}\n"
}

test "blank rows, quotes and spaces change neither the bales nor a mistake's line" (
  layouts: [Layout; 4],
  has_mark: Bool,
) {
  rows = [header.trim(), "1,A,100,18,twine", "2,A,100,,", "2,A,100,19,"]
  var text = if has_mark { "\u{feff}" } else { "" }, lines = List<Int>()
  for at, layout in layouts {
    if layout.blank_cells is some(count) { text.add(laid_out(",".repeat(count), layout)) }
    if at == 3 {
      expect read_text(text) == [bale(18, declared: "twine"), bale(none, id: "2")]
    }

    text.add(laid_out(rows[at], layout))
    lines.push(text.count("\n"))
  }

  expect refusal(text) == "{lines[3]}: A bale 2 is already on line {lines[2]}"
}

// A soft hyphen, a space and two joiners of no width, a direction mark, a variation selector and a
// byte-order mark.
const unseen_chars = "\u{ad}\u{200b}\u{200d}\u{2060}\u{200e}\u{fe0f}\u{feff}"

// Returns text that looks the same. Each mark is a position, and which unseen character goes there.
fn respelled(text: Str, is_decomposed: Bool, space: Str, marks: [(u8, u8)]) -> Text {
  spaced = text.replace(" ", space)
  var chars = (if is_decomposed { unicode.nfd(spaced) } else { spaced }).char_list()
  unseen = unseen_chars.char_list()
  for (position, which) in marks {
    chars.insert(Int(position) % (chars.size + 1), unseen[Int(which) % unseen.size])
  }

  chars.map(char => "{char}").join("")
}

test "files that look the same hold the same bales" (is_decomposed: Bool, marks: List<(u8, u8)>) {
  text = "bale,brand,weight,fiber µm,declarations\n"
    + "É 1,MĀORI HILL,190.5,18,dark fibers;piqûre\n"
    + "É 2,MĀORI HILL,100,,"
  space = each(" ", "\u{a0}", "\u{202f}")
  tests = [LabTest { name: "fiber µm", tolerance: 1 }]
  expect read_bales(respelled(text, is_decomposed, space, marks), tests, []) == [
    bale(18, weight: 190.5, brand: "MĀORI HILL", declared: "dark fibers;piqûre", id: "É 1"),
    bale(none, brand: "MĀORI HILL", id: "É 2"),
  ]
}

test "a damaged file is read or refused, and never crashes" (position: u16, new_byte: u8?) {
  var input = copy "{header}1,A,190.5,18,\"twine; wire\"\n2,A,100,,\n".bytes
  index = Int(position) % input.size
  if new_byte is some(byte) { input[index] = byte } else { input.truncate(index) }
  _ = refusal(input.utf8_lossy())
}

test "a lot number is digits, and a blank is none" {
  (cell, lot) = each(
    ("1", some(1)),
    ("007", some(7)),
    (" 12\u{a0}", some(12)),
    ("999999999", some(999_999_999)),
    ("0000000000000000000000007", some(7)),
    ("", none),
    (" \u{200b}", none),
  )
  expect read_text(" LOT,{header}{cell},1,A,100,18,\n", :published)[0].published_lot == lot
}

test "anything else in the lot column is refused" {
  cell = each(
    "4a",
    "0",
    "000",
    "-1",
    "+1",
    "1.0",
    "1e3",
    "1 000",
    "1_000",
    "٧",
    "1000000000",
    "18446744073709551623",
  )
  expect refusal("lot,{header}4,1,A,100,18,\n{cell},2,A,100,18,\n", :published)
    == "3: the lot \"{cell}\" must be a whole number from 1 to 999999999"
}

test "a lot number can't be on two brands" {
  rows = ",1,B,100,18,\n1,1,A,100,18,\n1,2,A,100,18,\n2,2,B,100,18,\n"
  expect refusal("lot,{header}{rows}", :published) == "accepted"
  expect refusal("lot,{header}{rows}\n01,3,B,100,18,\n1,4,B,100,18,\n", :published)
    == "7: lot 1 belongs to A, on line 3"
  expect refusal("lot,{header}{rows}1,3,a,100,18,\n", :published)
    == "6: the brand a is written A on line 3"
}

test "the lot column is needed for published lots, and may otherwise be ignored" {
  expect refusal(header, :published) == `1: there's no column called "lot"`
  expect read_bales("lot,{header}4a,1,A,100,18,\n", micron_limits(1, 1).tests, ["lot"])
    == [bale(18)]
}

test "an unexplained lot column gets a warning, however it's headed and whatever it holds" (
  marks: List<(u8, u8)>,
  cell: Text,
) {
  heading = respelled(each("lot", "LOT", " Lot "), false, " ", marks)
  warning = `1: the column "lot" may hold published lots. Add --keep to keep them. `
    + "With --ignore lot, their numbers may go to other bales"
  expect refusal("{heading},{header}") == warning
  expect refusal("{header.trim()},{heading}\n1,A,100,18,,{cell}\n") == warning

  // Of two unexplained columns, the first is reported.
  expect refusal("{heading},lots,{header}") == warning
  expect refusal("lots,{heading},{header}")
    == `1: the column "lots" needs either a --tolerance or an --ignore`
}
