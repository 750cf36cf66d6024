// Puts what the caller finds into his own words. He never uses a name from the manual.
part proofs/hidden_joints

import ./cabinet { Cabinet, Move, Refusal }
import ./manual { StepIndex }
import ./mistakes { Slip }
import ./names { Names }
import ./parts { Part, Screw, Shape }
import ./puzzle { Puzzle }
import ./symptoms { Count }
import ./troubles { PushRefusal }

// `answers_given` keeps him from always saying things the same way.
pub data Speaker { cabinet: read Cabinet, names: read Names, answers_given: Size }

pub fn complaint(puzzle: Puzzle) -> Text {
  wobbles = puzzle.wobbles.map(part => "{puzzle.names.piece(part)} wobbles")
  "I've built your {puzzle.as_built.manual.title}, and you've put an extra screw in the box. One of "
    + "the {puzzle.names.screw(puzzle.leftover)} ones. Also {wobbles.join(", and ")}. And before "
    + "you ask, I did everything right. I didn't even need the instructions."
}

pub table confession(slip: Slip) -> Str {
  :skipped_screw    => "Read it out? ...Ah. That may be when the phone rang. Go on, I'm listening."
  :backwards        => "Read it out? ...It has a FRONT? Well, nobody said. Go on, I'm listening."
  :swapped_twins    => "Read it out? ...You mean those two are different? Go on, I'm listening."
  :shorter_screw(_) => "Read it out? ...Well, a screw's a screw, I thought. Go on, I'm listening."
}

pub fn Speaker.look(self, part: Part) -> Text {
  mark = if @cabinet.manual.step_for(part).mark is some(mark) {
    ", with a {mark.words}"
  } else {
    ""
  }

  finish = @finish(part)
  what = "{capitalized(@names.piece(part))}? It's {shape_words(part.shape)}{mark}."
  at = @cabinet.find(part)
    else return "{what} It's on the carpet, the way round that it'll go on. {finish}"

  step = @cabinet.manual.steps[at]
  supports = @cabinet.supports(at).map(under => Text(@names.piece(under))).sorted()
  fixed = if supports.is_empty() { "" } else { ", fixed to {listed(supports)}" }
  "{what} It's {step.part.position}{fixed}. {finish}"
}

pub fn Speaker.look_at_screws(self, size: Screw) -> Text {
  "The {@names.screw(size)} ones? They're about as long as {length_words(size)}."
}

pub fn Speaker.push(self, part: Part) -> Text {
  at = @cabinet.find(part) else return "I've pushed it along the carpet a bit. Did that help?"
  match symptoms.push(@cabinet, at) {
    :firm => @one_of([
      "Solid as a rock. I told you.",
      "Solid. You could park a car on that.",
      "Doesn't budge. Solid workmanship, that is.",
    ])
    :slack => @one_of([
      "Oh. That's loose right at its own screws. I expect it's meant to be.",
      "It goes clonk. It's loose right at its own screws. Cheap wood, probably.",
      "It's loose right at its own screws, but only when I touch it.",
    ])
    :carried => @one_of([
      "It sways, but it's on tight. Something it's fixed to is moving with it.",
      "It's on tight, and it still sways. Something it's fixed to is going too.",
      "There goes my tea. It's on tight, mind. Something it's fixed to is swaying.",
    ])
  }
}

pub fn Speaker.refuse_push(self, refusal: PushRefusal) -> Text {
  match refusal {
    :frightened => "I told you, I'm not pushing it."
    :covered_by(cover) => "I can't get my arm in. {capitalized(@name_at(cover))} is in the way."
  }
}

pub fn Speaker.count(self, part: Part) -> Text {
  holes = @cabinet.manual.step_for(part).holes
  at = @cabinet.find(part)
    else return "It's got {holes} holes, and nothing in them. It's on the carpet."
  @joint(at)
}

fn Speaker.joint(self, at: StepIndex) -> Text {
  match symptoms.inspect(@cabinet, at) {
    :covered_by(cover) => "I can't see its screws. {capitalized(@name_at(cover))} is in the way."
    :open(Count { screws, empty_holes, blind_holes }) => {
      var said = "It's got {@screws(screws)} in it."
      if empty_holes > 0 {
        said += " And {empty_holes.with_noun("empty hole", "empty holes")}, for ventilation I assume."
      }

      if blind_holes > 0 {
        said += " And {blind_holes.with_noun("hole that lines", "holes that line")} up with nothing."
      }

      said
    }
  }
}

pub fn Speaker.count_screws(self) -> Text {
  seen = tally(Screw.all.map(size => symptoms.visible_screws(@cabinet, size)), @names)
  "Hang on... In the cabinet, I can see {seen}. In the saucer, I've got {@screws(@cabinet.saucer)}."
}

// Returns words such as "4 dark, 0 posh and 9 shiny". `totals` is in the order of `Screw.all`.
fn tally(totals: [Int], names: Names) -> Text {
  listed(names.sizes().map(size => "{totals[Int(size)]} {names.screw(size)}"))
}

pub fn Speaker.jargon(self, part: Part) -> Text {
  @one_of([
    "The \"{part.title}\"? Don't get technical with me.",
    "There's nothing here that I'd call a \"{part.title}\".",
    "\"{capitalized(part.title)}\"? In plain English, please.",
  ])
}

// Describes a move that he has just made. `came_out` has the screws that it freed.
pub fn Speaker.done(self, move: Move, came_out: [Screw]) -> Text {
  match move {
    :remove(_) => {
      effort = @one_of(["Hnnngh. It's off", "It's off, under protest", "Mind the lamp... It's off"])
      "{effort}, and {@screws(came_out)} came out of it."
    }
    :unscrew(_) => "Done. That's {@screws(came_out)} back in the saucer."
    :turn(part) => "Turned. {@finish(part)}"
    :turn_in_place(at) => "Off, round and back on. {@finish(@cabinet.part_at(at))} {@joint(at)}"
    :fit(_, at) => "{@one_of(["On it goes.", "Left a bit... There.", "Ow. It's on."])} {@joint(at)}"
    :screw(at) => "Righty tighty... {@joint(at)}"
  }
}

pub fn Speaker.refuse(self, refusal: Refusal) -> Text {
  match refusal {
    :held_by(holder) => "It won't come. {capitalized(@name_at(holder))} is holding it in place."
    :covered_by(cover) =>
      "I can't get the screwdriver in. {capitalized(@name_at(cover))} is in the way."
    :needs(_) => "Fix it to what, the air? Something else has to go on first."
    :place_is_empty => "It isn't on the cabinet. It's here on the carpet."
    :place_is_taken(other) => "There's no room. {capitalized(@names.piece(other))} is there."
    :not_loose => "It's on the cabinet. I'd have to take it off first."
    :wrong_shape => "It doesn't go there. Even I can see that."
    :no_screws_in => "There aren't any screws in it."
    :no_hole => "There's nowhere for a screw to go. Every hole that lines up is full."
    :no_screw_fits => "There's a hole, but nothing in the saucer is the right size for it."
  }
}

pub fn Speaker.verdict(self) -> Text {
  if not @cabinet.is_right() {
    return "So that's every piece on, and I've still got {@screws(@cabinet.saucer)} in the saucer."
  }

  @one_of([
    "Hold on. The saucer's empty, and nothing wobbles! It must have just needed to settle.",
    "No wobble, and no screws left! Well, I'd have got there myself in a minute.",
    "It's stopped wobbling, and the saucer's empty! You should put that in the instructions.",
  ])
}

// Returns words such as "2 shiny ones and 1 dark one".
fn Speaker.screws(self, screws: [Screw]) -> Text {
  groups = @names.sizes().filter(size => screws.has(size)).map(size => {
    name = @names.screw(size)
    screws.count(screw => screw == size).with_noun("{name} one", "{name} ones")
  })

  if groups.is_empty() { "no screws" } else { listed(groups) }
}

// Says which way round a piece is.
fn Speaker.finish(self, part: Part) -> Text {
  finish_words(part.shape.is_metal, @cabinet.backwards.has(part))
}

fn Speaker.name_at(self, at: StepIndex) -> Text { @names.piece(@cabinet.part_at(at)) }

fn Speaker.one_of(self, choices: [Text]) -> Text { choices[@answers_given % choices.size] }

table shape_words(shape: Shape) -> Str {
  :frame       => "four bits of wood in a square"
  :tall_board  => "a great tall bit of wood"
  :flat_board  => "a wide, flat bit of wood"
  :sheet       => "big and thin, hardly more than cardboard"
  :stick       => "a skinny length of wood"
  :metal_strip => "a long, straight bit of metal"
  :bent_metal  => "a bit of metal with a kink in it"
  :box         => "like a crate with no lid"
}

table finish_words(is_metal: Bool, is_backwards: Bool) -> Str {
  true  | false => "The writing on it is the right way up."
  true  | true  => "The writing on it is upside down. Foreign, I suppose."
  false | false => "The smooth side is showing."
  false | true  => "The rough side is showing. Rustic, I call it."
}

table length_words(size: Screw) -> Str {
  :short  => "my fingernail"
  :medium => "a paperclip"
  :long   => "my whole thumb"
}

fn listed(items: [Text]) -> Text {
  if items.size <= 1 { return items.join("") }
  "{items[..items.size - 1].join(", ")} and {items[items.size - 1]}"
}

fn capitalized(words: Str) -> Text { "{words[..1].upper_ascii()}{words[1..]}" }
