// Invents a cabinet, and writes its manual.
import random { Rng }
import ./chance { pick }
import ./manual { Holes, Manual, Step, StepIndex }
import ./parts { Mark, Part, Screw }

type Style = bookcase | cupboard | nightstand | dresser

const product_names: List<Text> = [
  "VINGLA", "SKRUVLOS", "GNISSEL", "LUTA", "SUCKA", "TRASSEL", "KNARRA", "GLAPP", "OJDA", "SNEDVIK",
]

pub fn invent(edit rng: Rng) -> Manual {
  style = pick(edit rng, Style.all)
  box = box_for(style, has_cornice: rng.chance(0.5))

  var steps = List<Step>()
  for part in box {
    twin: read Step? = steps.first_where(step => step.part.twin() == part)
    holes = if twin is some(other) { twin_holes(edit rng, other.holes) } else { rng.between(2, 4) }
    marks = Mark.all.filter(mark => twin?.mark != mark)
    step = Step {
      part,
      mark: if part.twin() is none { none } else { pick(edit rng, marks) },
      screw: twin?.screw else pick(edit rng, screw_choices(part)),
      holes,
      fixed_to: pick(edit rng, in_box(box, support_choices(part))),
      behind: pick(edit rng, in_box(box, cover_choices(part))),
    }

    steps.push(step)
  }

  Manual { title: "{pick(edit rng, product_names)} {style.name}", steps }
}

// Twins differ by one hole, so mixing them up leaves exactly one screw over.
fn twin_holes(edit rng: Rng, holes: Holes) -> Holes {
  if holes == 3 { pick(edit rng, [2, 4]) } else { 3 }
}

fn box_for(style: Style, has_cornice: Bool) -> List<Part> {
  Part.all.filter(part => comes_with(style, part) and (part != :cornice or has_cornice))
}

// Keeps the choices whose parts are all in the box, and returns their steps.
fn in_box(box: [Part], choices: [List<Part>]) -> List<List<StepIndex>> {
  choices
    .filter(choice => choice.all(part => box.has(part)))
    .map(
      choice => choice.map(part => StepIndex(box.find(part) else panic("the choice was filtered")))
    )
}

table comes_with(style: Style, part: Part) -> Bool {
  :cupboard or :dresser    | :front_rail or :rear_rail                => false
  :nightstand              | :lower_shelf or :upper_shelf             => false
  :bookcase or :cupboard   | :left_runner or :right_runner or :drawer => false
  :bookcase or :nightstand | :hinge or :door                          => false
  :bookcase                | :handle                                  => false
  _                        | _                                        => true
}

fn screw_choices(part: Part) -> List<Screw> {
  match part.shape {
    :frame | :tall_board => [:medium, :long, :long]
    :flat_board | :stick => [:short, :medium, :long]
    :sheet | :metal_strip | :bent_metal | :box => [:short, :short, :medium]
  }
}

fn support_choices(part: Part) -> List<List<Part>> {
  match part {
    :base_frame => [[]]
    :left_side | :right_side | :kick_board => [[:base_frame]]
    :front_rail | :rear_rail | :upper_shelf => [[:left_side, :right_side]]
    :corner_brace | :hinge => [[:left_side], [:right_side]]
    :lower_shelf => [[:left_side, :right_side], [:corner_brace]]
    :left_runner => [[:left_side]]
    :right_runner => [[:right_side]]
    :back_panel => [
      [:left_side, :right_side],
      [:base_frame, :rear_rail],
      [:base_frame, :corner_brace],
    ]
    :top_panel => [
      [:left_side, :right_side],
      [:front_rail, :rear_rail],
      [:front_rail, :back_panel],
      [:corner_brace, :back_panel],
    ]
    :drawer => [[:left_runner, :right_runner]]
    :door => [[:hinge]]
    :handle => [[:door], [:drawer]]
    :cornice => [[:top_panel]]
  }
}

fn cover_choices(part: Part) -> List<List<Part>> {
  match part {
    :base_frame => [[:kick_board], [:back_panel, :kick_board], [:back_panel, :drawer]]
    :left_side | :right_side => [
      [:back_panel],
      [:back_panel, :kick_board],
      [:back_panel, :top_panel],
      [:back_panel, :door],
      [:top_panel, :drawer],
    ]
    :front_rail | :rear_rail => [[:top_panel], [:back_panel, :top_panel], [:top_panel, :drawer]]
    :corner_brace => [[:back_panel], [:back_panel, :door], [:back_panel, :drawer]]
    :lower_shelf | :upper_shelf => [[:back_panel], [:back_panel, :door], [:back_panel, :top_panel]]
    :left_runner | :right_runner => [[:drawer], [:back_panel, :drawer]]
    :back_panel => [[], [:kick_board], [:cornice]]
    :top_panel => [[], [:cornice]]
    :hinge => [[:door]]
    :drawer | :door | :handle | :kick_board | :cornice => [[]]
  }
}
