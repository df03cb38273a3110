// What a refreshed page is, for claims. Nothing here is built into the program.

part of pages

// Whether `after` is the page with the true odds in every odds paragraph, and all else as it was.
pub spec fn is_refreshed(page: Source, after: Source, loot: Loot) -> Bool {
  any replacements: List<Replacement> { refreshes(page, after, replacements, loot) }
}

spec fn refreshes(page: Source, after: Source, replacements: [Replacement], loot: Loot) -> Bool {
  page.lines() returns _
    and page.becomes(after, replacements)
    and fill(replacements, page.lines(), loot)
}

// Each replacement puts a chest's true odds between its markers, and each opening marker gets one.
spec fn fill(replacements: [Replacement], lines: [Line], loot: Loot) -> Bool {
  (every each in replacements {
    any chest in 0..loot.tables.size {
      is_body(lines, each.span, loot.tables[chest].name) and is_true_line(each.text, loot, chest)
    }
  })
    and every line in lines {
      marker_on(line) returns marker
        and if marker is some(:opening(_)) {
          any each in replacements { each.span.start == line.end() + 1 }
        }
    }
}

// Whether the span is all that lies between this chest's opening marker and the next marker, and
// that's a closing one. It takes in neither end of a code block.
spec fn is_body(lines: [Line], span: Span, chest: Text) -> Bool {
  any last in 0..lines.size {
    any first in 0..last {
      is_open(lines, first, last, chest)
        and marker_on(lines[last]) returns some(:closing)
        and has_no_fence(lines, first, last)
        and span.start == lines[first].end() + 1
        and span.end == lines[last].start
    }
  }
}

spec fn is_open(lines: [Line], first: Int, end: Int, chest: Text) -> Bool {
  0 <= first < end <= lines.size
    and marker_on(lines[first]) returns some(:opening(name))
    and name == chest
    and every at in first + 1..end { marker_on(lines[at]) returns none }
}

spec fn has_no_fence(lines: [Line], first: Int, last: Int) -> Bool {
  0 <= first < last <= lines.size and every at in first + 1..last {
    not lines[at].text.trim_start().starts_with("```")
      and not lines[at].text.trim_start().starts_with("~~~")
  }
}

// It's a true sentence, with only white space around it.
spec fn is_true_line(text: Text, loot: Loot, chest: Int) -> Bool {
  any from in 0..=text.size {
    any to in from..=text.size { is_true_between(text, from, to, loot, chest) }
  }
}

spec fn is_true_between(text: [u8], from: Int, to: Int, loot: Loot, chest: Int) -> Bool {
  0 <= from <= to <= text.size
    and text[..from].trim().is_empty()
    and text[to..].trim().is_empty()
    and is_true_sentence(text[from..to], loot, chest)
}

// It lists every prize that the chest can give with its true odds, and nothing else.
spec fn is_true_sentence(sentence: [u8], loot: Loot, chest: Int) -> Bool {
  any items: List<Text> { lists(sentence, items, loot, chest) }
}

spec fn lists(sentence: [u8], items: [Text], loot: Loot, chest: Int) -> Bool {
  0 <= chest < loot.tables.size
    and escape(loot.tables[chest].name) returns _
    and sentence == "Each {escape(loot.tables[chest].name)} holds one of these: {items.join(", ")}."
    and (every item in items {
      any prize: Text { is_true_item(item, prize, loot, chest) }
    })
    and every prize: Text {
      loot.wins(table_drop(loot.tables[chest]), prize) == 0
        or any item in items { is_true_item(item, prize, loot, chest) }
    }
}

spec fn is_true_item(item: Text, prize: Text, loot: Loot, chest: Int) -> Bool {
  0 <= chest < loot.tables.size and any odds: Fraction {
    outcomes.is_share(odds, loot.wins(table_drop(loot.tables[chest]), prize), loot.outcome_count())
      and shows(item, prize, odds)
  }
}

spec fn shows(item: Text, prize: Text, odds: Fraction) -> Bool {
  escape(prize) returns _
    and percent.show(odds) returns _
    and item == "{escape(prize)} ({percent.show(odds)})"
}

spec fn are_paragraphs(found: [Paragraph], lines: [Line], loot: Loot) -> Bool {
  every each in found {
    each.chest < loot.tables.size
      and is_body(lines, each.body, loot.tables[each.chest].name)
      and each.indent.trim().is_empty()
      and each.line_end.trim().is_empty()
  }
}

spec fn is_covered(line: Line, found: [Paragraph]) -> Bool {
  marker_on(line) returns marker
    and if marker is some(:opening(_)) {
      any each in found { each.body.start == line.end() + 1 }
    }
}
