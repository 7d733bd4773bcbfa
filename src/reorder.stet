// Changes the order of scenes, and nothing else.
import ./recognize
import ./scenes { Scene }
import ./script { Line }

pub table Direction | step: Int {
  up                | -1
  down              | 1
}

// Two neighboring scenes. One runs from the line `upper` to `lower`, and the other on to `end`.
pub data Swap { upper: Size, lower: Size, end: Size } where upper <= lower <= end

// Returns none unless there's a scene at this index and another after it. An opening stays first.
pub fn swap_with_next(all: [Scene], index: Int, line_count: Size) -> Swap? {
  (upper, lower) = (try all.get(index), try all.get(index + 1))
  if upper.number == 0 { return none }
  Swap { upper: upper.line, lower: lower.line, end: all.get(index + 2)?.line else line_count }
}

// Returns the line at which the scene that goes this way will begin.
pub fn Swap.destination(self, direction: Direction) -> Size {
  match direction {
    :up => @upper
    :down => @upper + (@end - @lower)
  }
}

// Returns where a swap takes this line.
spec fn new_place(swap: Swap, line: Int) -> Int {
  if line < swap.upper or line >= swap.end { return line }
  if line < swap.lower { line + (swap.end - swap.lower) } else { line - (swap.lower - swap.upper) }
}

// Each line is in its new place, with its words, any choice, and its type unless it's blank.
pub spec fn changes_only_order(before: [Line], swap: Swap, after: [Line]) -> Bool {
  swap.end <= before.size and after.size == before.size and every index, line in before {
    place = new_place(swap, index)
    after[place].text == line.text
      and (if line.chosen is not none or script.is_blank(line.text) { after[place] == line })
      and if not script.is_blank(line.text) {
        recognize.elements(after)[place].kind == recognize.elements(before)[index].kind
      }
  }
}

pub fn swap_scenes(lines: [Line], swap: Swap) -> List<Line> {
  claim changes_only_order(lines, swap, result)

  kinds = swapped(recognize.elements(lines).map(element => element.kind), swap)
  var moved = swapped(lines, swap)
  recognize.keep_kinds(edit moved, kinds)
  moved
}

fn swapped<T: Copy>(items: [T], swap: Swap) -> List<T> {
  Swap { upper, lower, end } = swap
  items[..upper] + items[lower..end] + items[upper..lower] + items[end..]
}
