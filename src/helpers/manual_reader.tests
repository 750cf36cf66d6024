// Reads the printed instructions as a player would, by the heading over each column.
import ../manual { Manual, Step }
import ../parts { Mark, Part, Screw }

// The page may have other text around it.
pub fn read_manual(page: Str) -> Manual {
  lines = page.lines()
  top = lines.find_where(line => line.starts_with("Step  ")) else panic("no table in:\n{page}")
  headings = cells(lines[top])
  var steps = List<Step>()
  for line in lines[top + 1..] {
    if line.is_blank() { break }
    var row = Map<Text, Text>()
    for at, cell in cells(line) { row[headings[at]] = cell }
    expect cell(row, "Step") == "{steps.size + 1}"
    steps.push(read_step(row))
  }

  (title, _) = lines[top - 2].cut_text(": assembly instructions")
  Manual { title, steps }
}

fn read_step(row: Map<Text, Text>) -> Step {
  part = Part.all.first_where(part => part.title == cell(row, "Part")) else panic("no such part")
  (shape, marked) = cell(row, "Looks like").cut_text(", ")
  expect shape == part.shape.words
  (holes, some(length)) = cell(row, "Screws").cut_text(" x ") else panic("no screws")
  Step {
    part,
    mark: Mark.all.first_where(mark => marked is some(words) and words == mark.words),
    screw: Screw.all.first_where(size => length == "{size.millimeters} mm") else panic("no size"),
    holes: number(holes),
    fixed_to: read_steps(cell(row, "Fixed to"), ", "),
    behind: read_steps(cell(row, "Behind"), " or "),
  }
}

fn read_steps(text: Str, separator: Str) -> List<Size> {
  if text == "-" {
    []
  } else {
    text.split_text(separator).map(word => Size(number(word) - 1))
  }
}

fn cells(line: Str) -> List<Text> {
  line.split_text("  ").map(cell => Text(cell.trim())).filter(cell => cell != "")
}

fn cell(row: Map<Text, Text>, heading: Str) -> Str { row.get(heading) else panic("no {heading}") }

fn number(word: Str) -> Int { word.to_int() else panic("{word} isn't a number") }
