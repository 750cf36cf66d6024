// The instructions: what the cabinet would be if the caller had followed them.
import unicode
import ./parts { Mark, Part, Screw }

// A position in the list of steps, counted from 0. It also names the place in the cabinet that the
// step fills.
pub type StepIndex = Size

pub type Holes = Int where 2 <= it <= 4

// One step puts one part on, with one screw in each of its holes.
pub data Step {
  part: Part,
  mark: Mark?,
  screw: Screw,
  holes: Holes,
  fixed_to: List<StepIndex>,  // This part holds each of these in place.
  behind: List<StepIndex>,    // Its screws are covered while all of these are on, if there are any.
}

pub fn Step.looks(self) -> Text {
  if @mark is some(mark) { "{@part.shape.words}, {mark.words}" } else { @part.shape.words }
}

// Since a part is fixed to earlier ones and covered by later ones, a cabinet can always be built in
// order, and taken apart in reverse.
pub data Manual { title: Text, steps: List<Step> }
  where every at, step in steps {
    every under in step.fixed_to { under < at }
  },
    every at, step in steps {
      every cover in step.behind { at < cover < steps.size }
    },
    every step in steps { steps.count(other => other.part == step.part) == 1 }

pub fn Manual.find(self, part: Part) -> StepIndex? { @steps.find_where(step => step.part == part) }

pub fn Manual.step_for(self, part: Part) -> read Step {
  @steps.first_where(step => step.part == part) else panic("the part came in this box")
}

pub spec fn Manual.holes_in(self, part: Part) -> Int {
  at = @steps.find_where(step => step.part == part) else return 0
  @steps[at].holes
}

// The screws of one size that the steps from this one on ask for.
pub spec fn Manual.needs(self, from: Int, size: Screw) -> Int {
  claim result >= 0

  if not 0 <= from <= @steps.size { return 0 }
  @steps[from..].sum(step => if step.screw == size { step.holes } else { 0 })
}

pub fn Manual.screw_count(self, screw: Screw) -> Int {
  @steps.sum(step => if step.screw == screw { step.holes } else { 0 })
}

pub fn Manual.page(self) -> Text {
  var rows: List<List<Text>> = [["Step", "Part", "Looks like", "Screws", "Fixed to", "Behind"]]
  for at, step in @steps {
    rows.push([
      "{at + 1}",
      step.part.title,
      step.looks(),
      "{step.holes} x {step.screw.millimeters} mm",
      step_numbers(step.fixed_to, ", "),
      step_numbers(step.behind, " or "),
    ])
  }

  screws = Screw.all.map(screw => "{@screw_count(screw)} x {screw.millimeters} mm").join(", ")
  """
    {@title}: assembly instructions

    {unicode.format_table(rows, [:right])}
    Screws in the box: {screws}. There are no spares.
    A part can't come off while another is fixed to it, or its screws are hidden.
    "Behind" lists what hides its screws. Take off any one of those to reach them.
    """
}

fn step_numbers(steps: [StepIndex], separator: Str) -> Text {
  if steps.is_empty() { "-" } else { steps.map(at => "{at + 1}").join(separator) }
}
