// Where a page may end, and which of those places is best.
import ./rows { Row }
import ./script { Element, Kind }
import ./sentences

// The mark that closes a page which can't simply stop.
pub table Foot | text: Str     | indent: Size {
  more         | "(MORE)"      | 22  // A speech goes on overleaf.
  continued    | "(CONTINUED)" | 49  // The last row is a heading or a name, as a last resort.
}

// How well a page would end. A page takes the highest rank that it has room for.
pub table Quality | rank: Int {
  clean           | 3  // between sentences, speeches or paragraphs, or at the end of the script
  mid_sentence    | 2
  empty_scene     | 1  // between two headings
  stranding       | 0  // between a heading or a name and what it introduces
}

// A way to end a page in its row number `index`, which then stops at offset `end` of its line.
pub data Break { index: Size, end: Size, quality: Quality, foot: Foot? }

pub fn Break.fits(self, room: Size) -> Bool {
  @index + (if @foot is none { 1 } else { 2 }) <= room
}

// Returns the best place to end a page that has these rows, the first of which has text.
pub fn choose(elements: [Element], page: [Row], room: Size) -> Break {
  var best: Break? = none
  for index in reverse 0..page.size {
    if page[index].content is not :text(_) { continue }
    candidate = best_in_row(elements, page[index], index)
    if not candidate.fits(room) { continue }
    if candidate.quality is :clean { return candidate }
    if best is some(later) and later.quality.rank >= candidate.quality.rank { continue }
    best = candidate
  }

  best else panic("there's room for the first row and a foot")
}

fn best_in_row(elements: [Element], row: Row, index: Size) -> Break {
  Element { text, kind } = elements[row.line]
  next = kind_after(elements, row)
  ends_line = row.end == text.size
  if kind is :heading | :speaker {
    quality: Quality = match next {
      none => :clean
      some(:heading) if ends_line => :empty_scene
      else => :stranding
    }

    return Break { index, end: row.end, quality, foot: :continued }
  }

  splits_speech = kind.is_under_name() and next is some(:direction | :speech)
  if ends_line and not splits_speech {
    return Break { index, end: row.end, quality: :clean, foot: none }
  }

  // A direction belongs with the words after it, whatever its punctuation.
  foot: Foot? = if splits_speech { :more } else { none }
  if kind is not :direction and sentences.last_end(text, row.start, row.end) is some(end) {
    return Break { index, end, quality: :clean, foot }
  }

  Break { index, end: row.end, quality: :mid_sentence, foot }
}

// Returns the type of the next text after this row, or none at the end of the script.
fn kind_after(elements: [Element], row: Row) -> Kind? {
  elements.get(script.skip_blank_lines(elements, row.next(elements)).line)?.kind
}
