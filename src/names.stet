// The caller's homemade names for what came in the box.
import random { Rng }
import ./manual { Manual }
import ./parts { Part, Screw, Shape }

pub type Names { pieces: Map<Part, Text>, screws: Map<Screw, Text> }

// These give nothing away.
pub const vague_names: List<Text> = [
  "Gerald",
  "the whatsit",
  "the one I dropped",
  "the one that bit me",
  "the doodah",
  "the one the cat likes",
  "the awkward one",
  "my nemesis",
]

// His names for the screws say nothing about their length.
pub const screw_names: List<Text> = [
  "shiny", "pointy", "dark", "twirly", "brassy", "greasy", "posh",
]

// A shape has at least as many names as a cabinet has pieces of that shape.
pub fn names_for(shape: Shape) -> List<Text> {
  match shape {
    :frame => ["the square job", "the sandpit", "the raft"]
    :tall_board => ["the long plank", "the other long plank", "the surfboard", "the monolith"]
    :flat_board => ["the tea tray", "the short plank", "the paving slab", "the chopping block"]
    :sheet => ["the floppy bit", "the sail", "the giant cracker"]
    :stick => [
      "the baguette", "the wand", "the thin plank", "the cricket stump", "the poking stick",
    ]
    :metal_strip => ["the train track", "the ruler", "the sword", "the ice skate"]
    :bent_metal => ["the bent thing", "the boomerang", "the elbow"]
    :box => ["the trough", "the little coffin", "the bathtub"]
  }
}

pub fn Names.invent(edit rng: Rng, manual: Manual) -> Names {
  var pieces = Map<Part, Text>()
  for step in manual.steps {
    taken = pieces.values()
    vague = vague_names.filter(name => not taken.has(name))
    fitting = names_for(step.part.shape).filter(name => not taken.has(name))
    choices = if not vague.is_empty() and rng.chance(0.2) { vague } else { fitting }
    pieces[step.part] = rng.choice(choices) else panic("each shape has enough names")
  }

  var screws = Map<Screw, Text>()
  for at, name in rng.sample(screw_names, Screw.all.size) {
    size = Screw.all[at]
    if manual.screw_count(size) > 0 { screws[size] = name }
  }

  Names { pieces, screws }
}

// Returns a name such as "the bent thing".
pub fn Names.piece(self, part: Part) -> Str { @pieces.get(part) else panic("it came in the box") }

// Returns one word, as in "the shiny ones".
pub fn Names.screw(self, size: Screw) -> Str { @screws.get(size) else panic("it came in the box") }

// The manual's order would give the names away, so these two lists are alphabetical.
pub fn Names.parts(self) -> List<Part> { @pieces.keys().sorted_by(part => @piece(part)) }

pub fn Names.sizes(self) -> List<Screw> { @screws.keys().sorted_by(size => @screw(size)) }
