// Where a page may end, and which of those places is best.
import ./page_rules {
  could_be_last, ends_sentence, has_clean_stop, has_no_sentence_end, is_action_or_speech, is_body,
  is_from, is_heading_or_name, is_in_mid_speech, is_under_name, stops_cleanly,
}
import ./rows { Row }
import ./script { Element, Kind }
import ./sentences

// The mark that closes a page which can't simply stop.
pub table Foot | text: Str     | indent: Size {
  more         | "(MORE)"      | 22  // A speech goes on overleaf.
  continued    | "(CONTINUED)" | 49  // The last row is a heading or a name, as a last resort.
}

// How well a page would end. A page takes the highest rank that it has room for.
pub table Quality | rank: Int {
  clean           | 5  // between sentences, speeches or paragraphs, or at the end of the script
  mid_sentence    | 4
  at_direction    | 3  // inside a direction, or between it and its words
  empty_scene     | 2  // between two headings
  after_heading   | 1  // between a heading and its scene
  after_name      | 0  // between a name and its speech
}

// A way to end a page in its row number `index`, which then stops at offset `end` of its line.
pub data Break { index: Size, end: Size, quality: Quality, foot: Foot? }

pub fn Break.fits(self, room: Size) -> Bool {
  @index + (if @foot is none { 1 } else { 2 }) <= room
}

// The break is in this row, and has the quality and the foot that its place calls for.
pub spec fn is_break_in(elements: [Element], row: Row, place: Break) -> Bool {
  kept = Row { ..row, end: place.end }
  splits_speech = is_under_name(row) and kind_after(elements, kept) is some(:direction | :speech)
  (place.end == row.end
      or (row.start < place.end < row.end and ends_sentence(elements, row, place.end)))
    and (place.foot is some(:continued)) == is_heading_or_name(row)
    and (place.foot is some(:more)) == splits_speech
    and (place.quality is :clean | :mid_sentence | :at_direction)
      == (is_body(row) or kind_after(elements, kept) is none)
    and (if place.quality is :mid_sentence { is_action_or_speech(row) })
    and (if splits_speech and place.quality is :clean { ends_sentence(elements, row, place.end) })
    and (if place.quality is :clean { stops_cleanly(elements, kept) })
    and is_no_worse_than(elements, row, place)
}

// The break is at least as good as any that this row offers.
pub spec fn is_no_worse_than(elements: [Element], row: Row, place: Break) -> Bool {
  (if is_body(row) { place.quality is :clean | :mid_sentence | :at_direction })
    and (if is_action_or_speech(row) { place.quality is :clean | :mid_sentence })
    and (place.quality is :clean or has_no_sentence_end(elements, row))
}

// The page can't end in row number `index`, or it ends better at this earlier break.
pub spec fn is_better_than(
  elements: [Element],
  row: Row,
  index: Int,
  room: Int,
  place: Break,
) -> Bool {
  if could_be_last(elements, row, index, room) {
    not has_clean_stop(elements, row)
      and (place.quality is :clean
        or (place.quality is :mid_sentence and not is_action_or_speech(row)))
  }
}

// Returns the best place to end a page that has these rows, the first of which has text.
pub fn choose(elements: [Element], page: [Row], room: Size) -> Break {
  proved require every row in page { is_from(elements, row) }
  claim result.index < page.size and page[result.index].content is :text(_) and result.fits(room)
  claim is_break_in(elements, page[result.index], result)
  claim every row in page[..result.index] { is_no_worse_than(elements, row, result) }
  claim every i in result.index + 1..page.size {
    is_better_than(elements, page[i], i, room, result)
  }

  var best: Break? = none
  for index in reverse 0..page.size {
    invariant if best is some(later) {
      index <= later.index < page.size
        and page[later.index].content is :text(_)
        and later.fits(room)
        and later.quality is not :clean
        and is_break_in(elements, page[later.index], later)
        and every i in index..later.index { is_no_worse_than(elements, page[i], later) }
    }

    invariant every i in index..page.size {
      if could_be_last(elements, page[i], i, room) {
        not has_clean_stop(elements, page[i])
          and best is some(later)
          and is_no_worse_than(elements, page[i], later)
          and (i <= later.index or is_better_than(elements, page[i], i, room, later))
      }
    }

    if page[index].content is not :text(_) { continue }
    candidate = best_in_row(elements, page[index], index)
    if not candidate.fits(room) { continue }
    if candidate.quality is :clean { return candidate }
    if best is some(later) and later.quality.rank >= candidate.quality.rank { continue }
    best = candidate
  }

  best else panic("there's room for the first row and a foot")
}

fn best_in_row(elements: [Element], row: Row, index: Size) -> Break {
  proved require is_from(elements, row) and row.content is :text(_)
  claim result.index == index and is_break_in(elements, row, result)
  claim if is_body(row) {
    (result.foot is not none) == is_in_mid_speech(elements, row)
      and (if has_clean_stop(elements, row) { result.quality is :clean })
  }

  Element { text, kind } = elements[row.line]
  next = kind_after(elements, row)
  ends_line = row.end == text.size
  if kind is :heading | :speaker {
    quality: Quality = match next {
      none => :clean
      _ if kind is :speaker => :after_name
      some(:heading) if ends_line => :empty_scene
      else => :after_heading
    }

    return Break { index, end: row.end, quality, foot: :continued }
  }

  splits_speech = kind.is_under_name() and next is some(:direction | :speech)
  if ends_line and not splits_speech {
    return Break { index, end: row.end, quality: :clean, foot: none }
  }

  foot: Foot? = if splits_speech { :more } else { none }

  // A direction belongs with the words after it, whatever its punctuation.
  if kind is :direction {
    return Break { index, end: row.end, quality: :at_direction, foot }
  }

  if sentences.last_end(text, row.start, row.end) is some(end) {
    return Break { index, end, quality: :clean, foot }
  }

  Break { index, end: row.end, quality: :mid_sentence, foot }
}

// Returns the type of the next text after this row, or none at the end of the script.
pub fn kind_after(elements: [Element], row: Row) -> Kind? {
  elements.get(script.skip_blank_lines(elements, row.next(elements)).line)?.kind
}
