// Changes the order of scenes, and nothing else.
import ./recognize
import ./script { Line }

// Two neighboring scenes. One runs from the line `upper` to `lower`, and the other on to `end`.
pub data Swap { upper: Size, lower: Size, end: Size } where upper <= lower <= end

pub fn swap_scenes(lines: [Line], swap: Swap) -> List<Line> {
  kinds = swapped(recognize.elements(lines).map(element => element.kind), swap)
  var moved = swapped(lines, swap)
  recognize.keep_kinds(edit moved, kinds)
  moved
}

fn swapped<T: Copy>(items: [T], swap: Swap) -> List<T> {
  Swap { upper, lower, end } = swap
  items[..upper] + items[lower..end] + items[upper..lower] + items[end..]
}
