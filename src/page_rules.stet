// What a page has to be like, in the terms that `pages.paginate` is proved against. None of this is
// built into the program.
import ./breaks
import ./pages { Page }
import ./rows { Row }
import ./script { Element }
import ./sentences

pub spec fn last_row(page: Page) -> Row { page.rows[page.rows.size - 1] }

// The page has text at both ends, and it fits with its repeated name and its foot.
pub spec fn fits(page: Page, height: Int) -> Bool {
  marks =
    (if page.continued_name is none { 0 } else { 1 }) + (if page.foot is none { 0 } else { 1 })
  0 < page.rows.size <= height - marks
    and page.rows[0].content is :text(_)
    and last_row(page).content is :text(_)
}

pub spec fn is_heading_or_name(row: Row) -> Bool { row.content is :text(:heading | :speaker) }

pub spec fn is_body(row: Row) -> Bool { row.content is :text(:action | :direction | :speech) }

pub spec fn is_under_name(row: Row) -> Bool { row.content is :text(:direction | :speech) }

// A page that has a following page may stop at a heading or a name only if it has nothing else.
pub spec fn strands_nothing(page: Page) -> Bool {
  if is_heading_or_name(last_row(page)) {
    every row in page.rows { not is_body(row) }
  }
}

pub spec fn splits_speech(page: Page, next: Page) -> Bool {
  is_under_name(last_row(page)) and is_under_name(next.rows[0])
}

pub spec fn ends_sentence(elements: [Element], row: Row, offset: Size) -> Bool {
  row.content is :text(:action | :speech) and sentences.ends_at(elements[row.line].text, offset)
}

pub spec fn has_no_sentence_end(elements: [Element], row: Row) -> Bool {
  every offset in row.start + 1..row.end + 1 { not ends_sentence(elements, row, offset) }
}

// The page stops at the end of a sentence, or else no sentence ends on it.
pub spec fn keeps_sentences_whole(elements: [Element], page: Page) -> Bool {
  ends_sentence(elements, last_row(page), last_row(page).end)
    or every row in page.rows { has_no_sentence_end(elements, row) }
}

pub spec fn is_action_or_speech(row: Row) -> Bool { row.content is :text(:action | :speech) }

// The page stops in or after a direction only if it has no action or speech to stop at.
pub spec fn strands_no_direction(page: Page) -> Bool {
  if last_row(page).content is :text(:direction) {
    every row in page.rows { not is_action_or_speech(row) }
  }
}

// A page that stopped after this row would split a speech.
pub spec fn is_in_mid_speech(elements: [Element], row: Row) -> Bool {
  is_under_name(row) and breaks.kind_after(elements, row) is some(:direction | :speech)
}

// Row number `index` is action or dialogue that fits on the page, with a (MORE) if it needs one.
pub spec fn could_be_last(elements: [Element], row: Row, index: Int, room: Int) -> Bool {
  is_body(row) and index + (if is_in_mid_speech(elements, row) { 1 } else { 0 }) < room
}

// The row ends a paragraph of action, or a whole speech.
pub spec fn ends_block(elements: [Element], row: Row) -> Bool {
  is_body(row) and row.end == elements[row.line].text.size and not is_in_mid_speech(elements, row)
}

pub spec fn has_clean_stop(elements: [Element], row: Row) -> Bool {
  ends_block(elements, row) or not has_no_sentence_end(elements, row)
}

pub spec fn stops_cleanly(elements: [Element], row: Row) -> Bool {
  ends_block(elements, row)
    or ends_sentence(elements, row, row.end)
    or breaks.kind_after(elements, row) is none
}

// The page leaves off a row that it has room for only if it can't stop cleanly in that row, and
// only to stop cleanly or to keep a direction with its words. So if it stops at a heading or a
// name, nothing more would have fitted.
pub spec fn is_filled(elements: [Element], page: Page, height: Int) -> Bool {
  every i in page.rows.size..page.uncut.size {
    if could_be_last(elements, page.uncut[i], i, room_on(page, height)) {
      not has_clean_stop(elements, page.uncut[i])
        and (stops_cleanly(elements, last_row(page))
          or (is_action_or_speech(last_row(page)) and page.uncut[i].content is :text(:direction)))
    }
  }
}

pub spec fn room_on(page: Page, height: Int) -> Int {
  if page.continued_name is none { height } else { height - 1 }
}

// The page's uncut rows are its own, and then all the others that it has room for.
pub spec fn is_cut_from_full_page(elements: [Element], page: Page, height: Int) -> Bool {
  last = page.rows.size - 1
  0 <= last < page.uncut.size
    and page.rows[..last] == page.uncut[..last]
    and page.rows[last] == Row { ..page.uncut[last], end: page.rows[last].end }
    and (page.rows[last] == page.uncut[last]
      or ends_sentence(elements, page.rows[last], page.rows[last].end))
    and takes_all_room(elements, page.uncut, room_on(page, height))
}

// The rows go on until the room or the script runs out, and none is spent on a needless space.
pub spec fn takes_all_room(elements: [Element], page: [Row], room: Int) -> Bool {
  page.size > 0
    and are_in_order(elements, page)
    and (page.size == room or ends_script(elements, page[page.size - 1]))
    and every i in 1..page.size { is_needed(elements, page[i - 1], page[i]) }
}

// A blank line takes one row. A gap goes only between two lines of text, and never in a speech.
pub spec fn is_needed(elements: [Element], above: Row, row: Row) -> Bool {
  match row.content {
    :text(_) => true
    :blank => row.end == elements[row.line].text.size
    :gap => above.content is :text(kind)
      and row.start == 0
      and not (kind.is_dialogue() and elements[row.line].kind.is_under_name())
  }
}

// The row is part of a line, and has that line's type unless it's blank or a gap.
pub spec fn is_from(elements: [Element], row: Row) -> Bool {
  row.line < elements.size
    and row.start <= row.end <= elements[row.line].text.size
    and match row.content {
      :text(kind) => kind == elements[row.line].kind and not elements[row.line].is_blank()
      :blank => elements[row.line].is_blank()
      :gap => row.start == row.end and not elements[row.line].is_blank()
    }
}

pub spec fn are_blank(elements: [Element], first: Int, end: Int) -> Bool {
  every line in first..end { elements[line].is_blank() }
}

// The second row takes up the text just where the first leaves it, apart from blank lines.
pub spec fn follows(elements: [Element], first: Row, second: Row) -> Bool {
  if first.end < elements[first.line].text.size {
    second.line == first.line and second.start == first.end
  } else {
    second.line > first.line
      and second.start == 0
      and are_blank(elements, first.line + 1, second.line)
  }
}

pub spec fn are_in_order(elements: [Element], page: [Row]) -> Bool {
  (every row in page { is_from(elements, row) })
    and every i in 1..page.size { follows(elements, page[i - 1], page[i]) }
}

// No text comes after this row.
pub spec fn ends_script(elements: [Element], row: Row) -> Bool {
  row.end == elements[row.line].text.size and are_blank(elements, row.line + 1, elements.size)
}

// `line` is in the speech that's under the name at `above`.
spec fn is_speaker_of(elements: [Element], above: Int, line: Int) -> Bool {
  elements[above].has_text_of(:speaker) and every i in above + 1..line {
    elements[i].is_blank() or elements[i].kind is :direction | :speech
  }
}

// `name` is the line over the speech that `line` is in, or is empty if that has no speaker.
pub spec fn is_name_above(elements: [Element], line: Int, name: Str) -> Bool {
  (every above in 0..line {
    if is_speaker_of(elements, above, line) { name == elements[above].text }
  }) and (name.is_empty() or any above in 0..line { is_speaker_of(elements, above, line) })
}
