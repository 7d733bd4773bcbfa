import ./script_file

// Lines whose types depend on their neighbors, or on who has spoken.
const stock: List<Text> = [
  "INT. BAR", "int. hall", "ext. pier - day", "[heading] MARA", "MARA", "mara", "JON", "jon", "Go.",
  "(low)", "", " ", "[speaker] jon", "[speech] Go.", "[direction] low", "[action] MARA",
  "[heading] ",
]

// Swaps two scenes slowly. From the top, it recognizes everything again, and a line that changed
// type gets its old one as a choice.
fn model(lines: [Line], swap: Swap) -> List<Line> {
  var order = List.filled_by(lines.size, index => index)
  for _ in swap.upper..swap.lower { order.insert(swap.end - 1, order.remove(swap.upper)) }

  before = recognize.elements(lines)
  var moved = order.map(index => copy lines[index])
  for index, origin in order {
    was = before[origin]
    if not was.is_blank() and recognize.elements(moved)[index] != was {
      moved[index].chosen = was.kind
    }
  }

  expect recognize.elements(moved).filter(element => not element.is_blank())
    == order.map(index => copy before[index]).filter(element => not element.is_blank())
  moved
}

fn casts(lines: [Line]) -> List<Text> {
  scenes.list(recognize.elements(lines)).map(scene => scene.cast())
}

fn check_every_swap(text: Str) {
  lines = script_file.decode(text)
  all = scenes.list(recognize.elements(lines))
  for index in 1..all.size {
    if all[index - 1].number == 0 { continue }
    end = all.get(index + 1)?.line else lines.size
    swap = Swap { upper: all[index - 1].line, lower: all[index].line, end }
    moved = swap_scenes(lines, swap)
    expect moved == model(lines, swap)

    var expected = casts(lines)
    expected.swap(index - 1, index)
    expect casts(moved) == expected
  }
}

// Trying every swap on the model takes cubic time.
type Choices = List<u8> where it.size <= 60

test "any move keeps every type and every scene's speakers, with no needless choice" (
  choices: Choices,
) {
  check_every_swap(choices.map(choice => copy stock[choice % stock.size]).join("\n"))
}

test "types are kept whatever ends a scene, over any kind of heading" {
  for last in stock {
    for heading in stock[..4] {
      for other in stock[..4] {
        check_every_swap(
          "{last}\n{heading}\nMARA\nGo.\n{other}\nmara\nGo.\n{last}\n{heading}\n\n{last}"
        )
      }
    }
  }
}

test "only the first line of a name that's no longer known gets a choice" {
  lines = script_file.decode("INT. A\nMARA\nGo.\nINT. B\nmara\nNo.\nmara\nYes.")
  expect script_file.encode(swap_scenes(lines, Swap { upper: 0, lower: 3, end: 8 }))
    == "INT. B\n[speaker] mara\nNo.\nmara\nYes.\nINT. A\nMARA\nGo.\n"
}
