// The odds paragraphs in the Markdown pages that players read:
//
//     <!-- odds: Gold Chest -->
//     Each Gold Chest holds one of these: Coins (98%), Dragon Egg (2%).
//     <!-- /odds -->

import ./loot { Loot }
import ./percent
import ./source { Line, Replacement, Source, Span }

data Paragraph { chest: Size, body: Span, indent: Text, line_end: Text }

type Marker = opening(chest: Text) | closing

// Returns the page with each of its odds paragraphs written afresh from `loot`.
pub fn refresh(page: Source, loot: Loot) -> Source {
  page.with_replacements(paragraphs(page, loot).map(paragraph => Replacement {
    span: paragraph.body,
    text: "{paragraph.indent}{describe(loot, paragraph.chest)}{paragraph.line_end}",
  }))
}

// The chests that have an odds paragraph on any of these pages.
pub fn published_chests(pages: [Source], loot: Loot) -> Set<Size> {
  Set.of(pages.flat_map(page => paragraphs(page, loot).map(paragraph => paragraph.chest)))
}

fn paragraphs(page: Source, loot: Loot) -> List<Paragraph> {
  var found = List<Paragraph>(), opened: (Line, Size)? = none
  for line in page.lines() {
    match marker_on(line) {
      none => {}
      some(:opening(name)) => {
        if opened is not none { break }
        opened = (line, loot.chest_named(name) catch e { fail line.place.mistake("{e}") })
      }
      some(:closing) => {
        (first, chest) = opened.take() else fail line.place.mistake("this closes no odds paragraph")
        found.push(paragraph_between(first, line, chest))
      }
    }
  }

  if opened is some((first, _)) {
    fail first.place.mistake("this odds paragraph has no <!-- /odds -->")
  }

  found
}

fn paragraph_between(opening: Line, closing: Line, chest: Size) -> Paragraph {
  Paragraph {
    chest,
    body: Span { start: opening.start + opening.text.size + 1, end: closing.start },
    indent: opening.text.cut('<').0,
    line_end: if opening.text.ends_with("\r") { "\r\n" } else { "\n" },
  }
}

// Something that's nearly a marker is a mistake, or its odds would go stale without a word.
fn marker_on(line: Line) -> Marker? {
  if not mentions_marker(line.text) { return none }

  if line.text.trim().strip_prefix("<!--") is some(rest)
      and rest.cut_text("-->") is (comment, some("")) {
    if comment.trim() == "/odds" { return :closing }
    if comment.trim().strip_prefix("odds:") is some(name) { return :opening(name.trim()) }
  }

  fail line.place.mistake("expected <!-- odds: CHEST --> or <!-- /odds --> on a line of its own")
}

// A marker that follows a backtick is only being quoted.
fn mentions_marker(line: Str) -> Bool {
  squeezed = line.replace("`<!--", "").words().list().join("").lower_ascii()
  squeezed.contains("<!--odds:") or squeezed.contains("<!--/odds")
}

fn describe(loot: Loot, chest: Size) -> Text {
  prizes = loot.odds(chest).map((prize, odds) => "{escape(prize)} ({percent.show(odds)})")
  "Each {escape(loot.tables[chest].name)} holds one of these: {prizes.join(", ")}."
}

// Keeps a name from being read as Markdown, or as one of our markers.
fn escape(name: Str) -> Text {
  var escaped = ""
  for char in name.chars {
    match char {
      '<' => escaped += "&lt;"
      '\\' | '`' | '*' | '_' | '[' | ']' | '~' | '&' => escaped += "\\{char}"
      else => escaped.push_char(char)
    }
  }

  escaped
}
