// One .loot file:
//
//     [chest Gold Chest] protected
//     Coins        = 70 locked  # A comment.
//     -> Rare Gear = 5
//     target Dragon Egg: 2% within 0.05%

import big { Nat }
import unicode
import ./fraction { Fraction }
import ./percent
import ./source { Line, Place, Source, Span }

pub type Weight = Int where it >= 1

pub type Kind = plain | chest | protected_chest

pub data Table {
  name: Text,
  kind: Kind,
  place: Place,
  entries: List<Entry> = [],
  targets: List<Target> = [],
}

pub data Entry {
  name: Text,
  is_table: Bool,  // It draws from the table of that name. Otherwise it's a prize.
  weight: Weight,
  is_locked: Bool,
  place: Place,
  digits: Span,
}

// A prize, or a table to draw from.
pub data Subject { name: Text, is_table: Bool = false }

pub Subject is Shown {
  fn text(self) -> Text {
    if @is_table { "-> {@name}" } else { @name }
  }
}

// The odds that a chest is meant to give.
pub data Target { subject: Subject, odds: Fraction, tolerance: Fraction, place: Place }

pub fn Entry.subject(self) -> Subject { Subject { name: @name, is_table: @is_table } }

pub fn Entry.is_for(self, subject: Subject) -> Bool {
  @is_table == subject.is_table and @name == subject.name
}

pub fn Table.is_chest(self) -> Bool { @kind is not :plain }

pub fn Table.weights(self) -> List<Weight> { @entries.map(entry => entry.weight) }

pub fn Table.total(self) -> Nat {
  claim result.value() == @entries.sum(entry => entry.weight)

  var total = Nat.zero()
  for entry in @entries { total = total.add(Nat.from_u64(u64(entry.weight))) }
  total
}

// Whether the entry's span of the file is all digits, and they spell its weight.
pub spec fn Entry.is_written_in(self, file: Source) -> Bool {
  @place.path == file.path
    and @digits.end <= file.text.size
    and file.text.bytes[@digits.start..@digits.end].parse_digits(10) == @weight
}

pub fn parse(file: Source) -> List<Table> {
  claim if succeeds {
    every table in result { table.entries.size > 0 }
  }

  claim if succeeds {
    every table in result {
      every entry in table.entries { entry.is_written_in(file) }
    }
  }

  var tables = List<Table>()
  for line in file.lines() {
    invariant every table in tables {
      every entry in table.entries { entry.is_written_in(file) }
    }

    if has_line_break(line.text) {
      fail line.place.mistake("a line has to end with LF or CR LF")
    }

    (code, _) = line.text.cut('#')
    if code.is_blank() { continue }

    if code.trim().strip_prefix("[") is some(heading) {
      tables.push(parse_heading(heading, line.place))
    } else if not code.has('=') and code.words().first() == "target" {
      if tables.is_empty() or not tables[tables.size - 1].is_chest() {
        fail line.place.mistake("a target has to be under a chest's heading")
      }

      tables[tables.size - 1].targets.push(parse_target(code, line.place))
    } else {
      if tables.is_empty() { fail line.place.mistake(heading_help) }
      tables[tables.size - 1].entries.push(parse_entry(code, line))
    }
  }

  if tables.first_where(table => table.entries.is_empty()) is some(empty) {
    fail empty.place.mistake("\"{empty.name}\" has no entries")
  }

  tables
}

// An editor may start a new line at any of these, and then what follows doesn't look like a
// comment.
fn has_line_break(line: Str) -> Bool {
  unicode.trim(line)
    .char_list()
    .any(char => char is '\r' | '\u{b}' | '\u{c}' | '\u{85}' | '\u{2028}' | '\u{2029}')
}

const heading_help = "expected [table NAME], [chest NAME] or [chest NAME] protected"

// `heading` is what follows the opening bracket.
fn parse_heading(heading: Str, place: Place) -> Table {
  claim if succeeds { result.entries.is_empty() }

  (inside, some(mark)) = heading.cut_last(']') else fail place.mistake(heading_help)
  (keyword, some(name)) = inside.trim().cut(' ') else fail place.mistake(heading_help)
  kind: Kind = match (keyword, mark.trim()) {
    ("table", "") => :plain
    ("chest", "") => :chest
    ("chest", "protected") => :protected_chest
    else => fail place.mistake(heading_help)
  }

  if kind is not :protected_chest and mentions_protection(name) { fail place.mistake(heading_help) }
  Table { name: parse_name(name, place), kind, place }
}

fn mentions_protection(name: Str) -> Bool {
  unicode.split_where(name, char => not unicode.is_letter(char) and char != '_').has("protected")
}

// `code` is the line from its first byte up to any comment.
fn parse_entry(code: Str, line: Line) -> Entry {
  claim if succeeds {
    span = result.digits
    result.place == line.place
      and line.start <= span.start
      and span.end <= line.start + code.size
      and code.bytes[span.start - line.start..span.end - line.start].parse_digits(10)
        == result.weight
  }

  place = line.place
  (label, some(value)) = code.cut('=') else fail place.mistake("expected NAME = WEIGHT")
  (digits, is_locked) = match value.words().list() {
    [number] => (number, false)
    [number, "locked"] => (number, true)
    else => fail place.mistake("expected a weight after =, and then only \"locked\" or a comment")
  }

  start = line.start + code.size - value.trim_start().size
  prove digits == value.word_list()[0]
  Entry {
    name: parse_name(label.trim().trim_prefix("->"), place),
    is_table: label.trim().starts_with("->"),
    weight: parse_weight(digits)
      else fail place.mistake("a weight is a whole number from 1 to {Int.max_value()}"),
    is_locked,
    place,
    digits: Span { start, end: start + digits.size },
  }
}

const target_help = "expected target NAME: ODDS, and then only \"within MARGIN\" or a comment"

fn parse_target(code: Str, place: Place) -> Target {
  (label, some(value)) =
    code.trim().trim_prefix("target").trim().cut_last(':') else fail place.mistake(target_help)
  words = value.words().list()
  if words is not [_] | [_, "within", _] { fail place.mistake(target_help) }

  odds = parse_odds(words[0], place)
  if not percent.is_uncertain(odds) {
    fail place.mistake("a target must be above 0% and below 100%")
  }

  Target {
    subject: Subject {
      name: parse_name(label.trim_prefix("->"), place),
      is_table: label.starts_with("->"),
    },
    odds,
    tolerance: if words.get(2) is some(margin) {
      parse_odds(margin, place)
    } else {
      percent.default_tolerance(odds)
    },
    place,
  }
}

fn parse_odds(text: Str, place: Place) -> Fraction {
  percent.parse(text)
    else fail place.mistake("expected a percentage or a fraction, such as 2% or 1/50")
}

fn parse_weight(digits: Str) -> Weight? { Weight.of(try digits.parse_digits(10)) }

fn parse_name(text: Str, place: Place) -> Text {
  name = text.trim()
  if name.is_empty() { fail place.mistake("a name is missing") }
  if name.char_list().any(char => char.is_unsafe_to_print()) {
    fail place.mistake("a name can't contain a control character")
  }

  name
}
