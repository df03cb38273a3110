import ./fraction { ratio }

fn parse_text(text: Str) -> List<Table> { parse(Source { path: "a.loot", text }) }

fn mistake_in(text: Str) -> Text {
  _ = parse_text(text) catch mistake { return "{mistake}" }
  "no mistake"
}

test "reads headings, prizes, nested tables and locks" {
  tables = parse_text("""
    # Season 4
    [chest Gold Chest] protected  # Legal signed this off.
    100 Coins    = 70 locked
    -> Rare Gear = 5  # was = 4 locked

    [table Rare Gear]
      Épée=1
    """)

  expect tables.map(table => (table.name, table.kind))
    == [("Gold Chest", :protected_chest), ("Rare Gear", :plain)]
  entries = tables.flat_map(table => table.entries)
  expect entries.map(entry => (entry.name, entry.is_table, entry.weight, entry.is_locked))
    == [("100 Coins", false, 70, true), ("Rare Gear", true, 5, false), ("Épée", false, 1, false)]
}

test "knows where each weight's digits are, whatever the line endings" {
  end = each("\n", "\r\n")
  text = "{each("", "\u{feff}")}[table A]{end}\tÉpée 7 =\t007 locked # 7{end}B = 12{end}"
  expect parse_text(text)[0].entries.map(entry => text[entry.digits.start..entry.digits.end])
    == ["007", "12"]
}

test "a weight has to be a positive whole number" {
  expect mistake_in("[table A]\nB = {each("0", "-1", "+1", "1.5", "1e3", "9223372036854775808")}")
    == "a.loot:2: a weight is a whole number from 1 to 9223372036854775807"
}

test "a misspelled lock or protection is never ignored" {
  expect mistake_in("[table A]\nB = 1 lokced")
    == `a.loot:2: expected a weight after =, and then only "locked" or a comment`
  expect mistake_in("{each("[chest A] protect", "[table A] protected", "[chest A", "[A]")}\nB = 1")
    == "a.loot:1: {heading_help}"
}

test "other mistakes give their line" {
  expect mistake_in("\nB = 1") == "a.loot:2: {heading_help}"
  expect mistake_in("[table A]\nB 1") == "a.loot:2: expected NAME = WEIGHT"
  expect mistake_in("[table A]\n-> = 1") == "a.loot:2: a name is missing"
  expect mistake_in("[table A]\nB\u{1b} = 1")
    == "a.loot:2: a name can't contain a control character"
  expect mistake_in("[table A]\n[table B]\nC = 1") == `a.loot:1: "A" has no entries`
}

test "no line makes it panic" (line: Text) { _ = mistake_in("[table A]\n{line}") }

test "a comment doesn't swallow the rest of a file whose lines end in CR" {
  expect mistake_in("# Retail\r[chest Starter] protected\r-> Rare = 1\r")
    == "a.loot:1: a line has to end with LF or CR LF"
}

// All that Unicode counts as the end of a line.
const line_ends: List<Text> = [
  "\n",
  "\r\n",
  "\r",
  "\u{b}",
  "\u{c}",
  "\u{85}",
  "\u{2028}",
  "\u{2029}",
]

type LineEnd = Int where 0 <= it < 8

data LineStyle { end: LineEnd, has_comment: Bool }

test "however its lines end, a file is read in full or refused" (styles: [LineStyle; 4]) {
  var text = ""
  for at, line in ["", "[chest A] protected", "B = 1 locked", "C = 2"] {
    text += "{line}{if styles[at].has_comment { " # Why." } else { "" }}{line_ends[styles[at].end]}"
  }

  tables = parse_text(text) catch _ {
    expect styles.any(style => not line_ends[style.end].ends_with("\n"))
    return
  }

  expect tables.map(table => (table.name, table.kind)) == [("A", :protected_chest)]
  expect tables[0].entries.map(entry => (entry.name, entry.weight, entry.is_locked))
    == [("B", 1, true), ("C", 2, false)]
}

test "a protection inside the brackets isn't taken for part of the name" {
  expect mistake_in("[chest Starter (protected)]\nB = 1") == "a.loot:1: {heading_help}"
}

test "wherever a heading says protected, the chest is, or the heading is refused" {
  var parts: List<Text> = ["[", each("chest ", "table "), "Gold", " Box", "]"]
  (open, close) = each((" ", " "), (" (", ")"), (" [", "]"), (", ", " "), (":", " "), (" ", "]"))
  parts.insert(each(0..=parts.size), "{open}protected{close}")
  tables = parse_text("{parts.join("")}\nB = 1") catch _ { return }
  expect tables[0].kind is :protected_chest
}

test "a name may have brackets, or a word that only resembles the keyword" {
  name = each("Box [Rare]", "Protected Vault", "unprotected box", "protected_vault")
  expect parse_text("[chest {name}]\nB = 1")[0].name == name
}

test "reads targets anywhere under a chest's heading" {
  chest = parse_text("""
    [chest Gold]
    target Egg: Red: 2%  # odds = headline
    target Dummy: 1% = 5
    \ttarget\t->Rare Gear :1/10  within\t0.05%\r
    target target: 99% within 0
    """)[0]

  expect chest.entries.map(entry => entry.name) == ["target Dummy: 1%"]
  expect chest.targets.map(each => ("{each.subject}", each.odds, each.tolerance, each.place.line))
    == [
      ("Egg: Red", ratio(1, 50), ratio(1, 10_000), 2),
      ("-> Rare Gear", ratio(1, 10), ratio(1, 2000), 4),
      ("target", ratio(99, 100), ratio(0, 1), 5),
    ]
}

test "a malformed target gives its line" {
  rest = each(
    "",
    "B",
    "B 2%",
    "B:",
    ": 2%",
    "->: 2%",
    "B: 2",
    "B: 0",
    "B: 0%",
    "B: 100%",
    "B: 3/2",
    "B: 1/0",
    "B: -2%",
    "B: 2% within",
    "B: 2% within 1",
    "B: 2% near 1%",
    "B: 2% within 1% locked",
  )
  expect mistake_in("[chest A]\nB = 1\ntarget {rest}").starts_with("a.loot:3: ")
}

test "a target has to be under a chest" {
  expect mistake_in("{each("", "[table A]")}\ntarget B: 2%\nB = 1")
    == "a.loot:2: a target has to be under a chest's heading"
}

test "no target makes it panic" (name: Text, odds: Text) {
  _ = mistake_in("[chest A]\ntarget {name}:{odds}")
}
