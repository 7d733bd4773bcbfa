// Changes the order of scenes, and nothing else.
import ./recognize
import ./scenes { Scene }
import ./script { Line }

pub table Direction | step: Int {
  up                | -1
  down              | 1
}

// Two neighboring scenes. One runs from the line `upper` to `lower`, and the other on to `end`.
pub data Swap { upper: Size, lower: Size, end: Size } where upper <= lower <= end

// Returns none unless there's a scene at this index and another after it. An opening stays first.
pub fn swap_with_next(all: [Scene], index: Int, line_count: Size) -> Swap? {
  (upper, lower) = (try all.get(index), try all.get(index + 1))
  if upper.number == 0 { return none }
  Swap { upper: upper.line, lower: lower.line, end: all.get(index + 2)?.line else line_count }
}

// Returns the line at which the scene that goes this way will begin.
pub fn Swap.destination(self, direction: Direction) -> Size {
  match direction {
    :up => @upper
    :down => @upper + (@end - @lower)
  }
}

pub fn swap_scenes(lines: [Line], swap: Swap) -> List<Line> {
  kinds = swapped(recognize.elements(lines).map(element => element.kind), swap)
  var moved = swapped(lines, swap)
  recognize.keep_kinds(edit moved, kinds)
  moved
}

fn swapped<T: Copy>(items: [T], swap: Swap) -> List<T> {
  Swap { upper, lower, end } = swap
  items[..upper] + items[lower..end] + items[upper..lower] + items[end..]
}
