// What a page has to be like, in the terms that `pages.paginate` is proved against. None of this is
// built into the program.
import ./pages { Page }
import ./rows { Row }
import ./script { Element }
import ./sentences

pub spec fn last_row(page: Page) -> Row { page.rows[page.rows.size - 1] }

// The page has text at both ends, and it fits with its repeated name and its foot.
pub spec fn fits(page: Page, height: Int) -> Bool {
  marks =
    (if page.continued_name is none { 0 } else { 1 }) + (if page.foot is none { 0 } else { 1 })
  0 < page.rows.size <= height - marks
    and page.rows[0].content is :text(_)
    and last_row(page).content is :text(_)
}

pub spec fn is_heading_or_name(row: Row) -> Bool { row.content is :text(:heading | :speaker) }

pub spec fn is_body(row: Row) -> Bool { row.content is :text(:action | :direction | :speech) }

pub spec fn is_under_name(row: Row) -> Bool { row.content is :text(:direction | :speech) }

// A page that has a following page may stop at a heading or a name only if it has nothing else.
pub spec fn strands_nothing(page: Page) -> Bool {
  if is_heading_or_name(last_row(page)) {
    every row in page.rows { not is_body(row) }
  }
}

pub spec fn splits_speech(page: Page, next: Page) -> Bool {
  is_under_name(last_row(page)) and is_under_name(next.rows[0])
}

pub spec fn ends_sentence(elements: [Element], row: Row, offset: Size) -> Bool {
  row.content is :text(:action | :speech) and sentences.ends_at(elements[row.line].text, offset)
}

pub spec fn has_no_sentence_end(elements: [Element], row: Row) -> Bool {
  every offset in row.start + 1..row.end + 1 { not ends_sentence(elements, row, offset) }
}

// The page stops at the end of a sentence, or else no sentence ends on it.
pub spec fn keeps_sentences_whole(elements: [Element], page: Page) -> Bool {
  ends_sentence(elements, last_row(page), last_row(page).end)
    or every row in page.rows { has_no_sentence_end(elements, row) }
}

// The row is part of a line, and has that line's type unless it's blank or a gap.
pub spec fn is_from(elements: [Element], row: Row) -> Bool {
  row.line < elements.size
    and row.start <= row.end <= elements[row.line].text.size
    and match row.content {
      :text(kind) => kind == elements[row.line].kind and not elements[row.line].is_blank()
      :blank => elements[row.line].is_blank()
      :gap => row.start == row.end and not elements[row.line].is_blank()
    }
}

pub spec fn are_blank(elements: [Element], first: Int, end: Int) -> Bool {
  every line in first..end { elements[line].is_blank() }
}

// The second row takes up the text just where the first leaves it, apart from blank lines.
pub spec fn follows(elements: [Element], first: Row, second: Row) -> Bool {
  if first.end < elements[first.line].text.size {
    second.line == first.line and second.start == first.end
  } else {
    second.line > first.line
      and second.start == 0
      and are_blank(elements, first.line + 1, second.line)
  }
}

pub spec fn are_in_order(elements: [Element], page: [Row]) -> Bool {
  (every row in page { is_from(elements, row) })
    and every i in 1..page.size { follows(elements, page[i - 1], page[i]) }
}

// No text comes after this row.
pub spec fn ends_script(elements: [Element], row: Row) -> Bool {
  row.end == elements[row.line].text.size and are_blank(elements, row.line + 1, elements.size)
}

// `name` is the line over the speech that `line` is in, or is empty if that has no speaker.
pub spec fn is_name_above(elements: [Element], line: Int, name: Str) -> Bool {
  every above in 0..line {
    if elements[above].has_text_of(:speaker)
        and (every i in above + 1..line {
          elements[i].is_blank() or elements[i].kind is :direction | :speech
        }) {
      name == elements[above].text
    }
  }
}
