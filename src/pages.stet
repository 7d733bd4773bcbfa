// Divides a script into pages.
import ./breaks { Foot }
import ./page_rules {
  are_blank, are_in_order, ends_script, fits, follows, is_cut_from_full_page, is_filled,
  is_heading_or_name, is_name_above, keeps_sentences_whole, last_row, splits_speech,
  strands_no_direction, strands_nothing,
}
import ./rows { Row }
import ./script { Element, Position }

// How many rows a page has. It needs room for a repeated name, a row of text and a foot.
pub type Height = Size where it >= 3

// Nine inches of paper at six rows to the inch.
pub const standard_height: Height = 54

pub data Page {
  // If the page begins in the middle of a speech, the name to repeat. It's empty if that speech has
  // no name above it.
  continued_name: Text?,
  // These begin and end with text. Blank lines between two pages aren't on either.
  rows: List<Row>,
  foot: Foot?,
  // The rows that the page would have if it could stop anywhere.
  uncut: ProofOnly<List<Row>>,
}

pub fn paginate(elements: [Element], height: Height) -> List<Page> {
  claim every page in result { fits(page, height) and are_in_order(elements, page.rows) }

  // The pages run from the script's first text to its last.
  claim if result.size == 0 {
    are_blank(elements, 0, elements.size)
  } else {
    result[0].rows[0].start == 0
      and are_blank(elements, 0, result[0].rows[0].line)
      and ends_script(elements, last_row(result[result.size - 1]))
  }

  claim every i in 1..result.size {
    follows(elements, last_row(result[i - 1]), result[i].rows[0])
  }

  // No page ends on a heading or a name, and none leaves one behind if it has anywhere else to
  // stop.
  claim every page in result {
    is_heading_or_name(last_row(page)) == (page.foot is some(:continued))
  }

  claim every i in 1..result.size { strands_nothing(result[i - 1]) }

  // No page stops sooner than it has to.
  claim every page in result {
    is_cut_from_full_page(elements, page, height) and is_filled(elements, page, height)
  }

  // A speech is marked on both pages exactly when it's split, and it's split between sentences.
  claim if result.size > 0 {
    result[0].continued_name is none and result[result.size - 1].foot is not some(:more)
  }

  claim every i in 1..result.size {
    splits_speech(result[i - 1], result[i]) == (result[i - 1].foot is some(:more))
      and splits_speech(result[i - 1], result[i]) == (result[i].continued_name is not none)
  }

  claim every i in 1..result.size {
    if result[i].continued_name is some(name) {
      is_name_above(elements, last_row(result[i - 1]).line, name)
    }
  }

  claim every page in result {
    if page.foot is some(:more) {
      keeps_sentences_whole(elements, page) and strands_no_direction(page)
    }
  }

  var pages = List<Page>(), continued_name: Text? = none
  var start = script.skip_blank_lines(elements, Position { line: 0, offset: 0 })
  while start.line < elements.size {
    invariant every page in pages { fits(page, height) and are_in_order(elements, page.rows) }
    invariant if pages.last() is some(page) {
      start == script.skip_blank_lines(elements, last_row(page).next(elements))
        and (start.line >= elements.size or strands_nothing(page))
        and (page.foot is some(:more)) == (continued_name is not none)
        and (page.foot is some(:more))
          == (page_rules.is_under_name(last_row(page))
            and elements.get(start.line)?.kind is some(:direction | :speech))
        and (if continued_name is some(name) { is_name_above(elements, last_row(page).line, name) })
        and pages[0].continued_name is none
        and pages[0].rows[0].start == 0
        and are_blank(elements, 0, pages[0].rows[0].line)
    } else {
      continued_name is none and start.offset == 0 and are_blank(elements, 0, start.line)
    }

    page = fill_page(elements, start, continued_name, height)
    last = page.rows[page.rows.size - 1]
    start = script.skip_blank_lines(elements, last.next(elements))
    continued_name = if page.foot is some(:more) { name_above(elements, last.line) } else { none }
    pages.push(page)
  }

  pages
}

// Each page is set afresh from its start, since the last may have ended in the middle of a row.
fn fill_page(
  elements: [Element],
  start: Position,
  take continued_name: Text?,
  height: Height,
) -> Page {
  proved require start.line < elements.size and start.offset <= elements[start.line].text.size
  proved require not elements[start.line].is_blank()
  claim fits(result, height) and are_in_order(elements, result.rows)
  claim result.rows[0].position() == start and result.continued_name == continued_name
  claim is_heading_or_name(last_row(result)) == (result.foot is some(:continued))
  claim strands_nothing(result) or breaks.kind_after(elements, last_row(result)) is none
  claim (result.foot is some(:more))
    == (page_rules.is_under_name(last_row(result))
      and breaks.kind_after(elements, last_row(result)) is some(:direction | :speech))
  claim if result.foot is some(:more) { keeps_sentences_whole(elements, result) }
  claim if result.foot is some(:more) { strands_no_direction(result) }
  claim is_cut_from_full_page(elements, result, height) and is_filled(elements, result, height)

  room = if continued_name is none { height } else { height - 1 }
  var filled = rows.flow(elements, start, room)
  chosen = breaks.choose(elements, filled, room)
  spec uncut = filled
  filled.truncate(chosen.index + 1)
  filled[chosen.index].end = chosen.end
  Page { continued_name, rows: filled, foot: chosen.foot, uncut: proof_only(uncut) }
}

// Returns the name over the speech that this line is part of, or "" if there's none.
fn name_above(elements: [Element], line: Size) -> Text {
  claim is_name_above(elements, line, result)

  above =
    elements[..line].last_where(other => not other.is_blank() and not other.kind.is_under_name())
  if above is some(element) and element.kind is :speaker { element.text } else { "" }
}
