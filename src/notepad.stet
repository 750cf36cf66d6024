// The player's notepad. It has only what the caller has already said.
part proofs/notepad

import ./cabinet { Cabinet, Move }
import ./manual { StepIndex }
import ./names { Names }
import ./parts { Part, Screw }
import ./symptoms { Count, Push }

// `place_of` is the part whose place it was seen in, if it was on the cabinet.
type Sighting { place_of: Part?, is_backwards: Bool }

// A count of the whole cabinet. `in_view` is in the order of `Screw.all`.
type Total { in_view: List<Int>, saucer: List<Screw> }

// Pushes and counts are filed under a piece's place, since they go when the piece comes off.
pub type Notepad {
  seen: Map<Part, Sighting>,
  felt: Map<StepIndex, Push>,
  counted: Map<StepIndex, Count>,
  total: Total? = none,
  measured: Set<Screw> = Set(),
}

pub fn Notepad.new() -> Notepad { Notepad { seen: Map(), felt: Map(), counted: Map() } }

// Whether he'd find the same again, if he were asked for any push or count that's noted.
pub spec fn Notepad.is_true_of(self, cabinet: Cabinet) -> Bool {
  (every at, push in @felt { is_true_push(push, cabinet, at) })
    and (every at, count in @counted { is_true_count(count, cabinet, at) })
    and if @total is some(total) { total.is_true_of(cabinet) } else { true }
}

spec fn is_true_push(push: Push, cabinet: Cabinet, at: StepIndex) -> Bool {
  at < cabinet.places.size
    and cabinet.places[at].part is not none
    and (push is :slack) == symptoms.lacks_a_screw(cabinet, at)
    and (push is not :firm) == symptoms.wobbles(cabinet, at)
}

spec fn is_true_count(count: Count, cabinet: Cabinet, at: StepIndex) -> Bool {
  at < cabinet.places.size
    and cabinet.places[at].part is some(part)
    and count.screws == cabinet.places[at].screws
    and count.screws.size + count.empty_holes == cabinet.holes_that_line_up(at)
    and count.screws.size + count.empty_holes + count.blind_holes == cabinet.manual.holes_in(part)
}

spec fn Total.is_true_of(self, cabinet: Cabinet) -> Bool {
  @saucer == cabinet.saucer and @in_view.size == Screw.all.size and every size: Screw {
    @in_view[Int(size)]
      == range_list(0, cabinet.places.size).sum(at => symptoms.in_view(cabinet, at, size))
  }
}

pub fn Notepad.note_look(edit self, part: Part, cabinet: Cabinet) {
  @seen[part] = sighting_of(part, cabinet)
}

fn sighting_of(part: Part, cabinet: Cabinet) -> Sighting {
  place_of = cabinet.find(part).map(at => cabinet.manual.steps[at].part)
  Sighting { place_of, is_backwards: cabinet.backwards.has(part) }
}

pub fn Notepad.note_length(edit self, size: Screw) { @measured.add(size) }

pub fn Notepad.note_push(edit self, part: Part, cabinet: Cabinet) {
  if cabinet.find(part) is some(at) { @felt[at] = symptoms.push(cabinet, at) }
}

pub fn Notepad.note_count(edit self, part: Part, cabinet: Cabinet) {
  if cabinet.find(part) is some(at) { @note_joint(at, cabinet) }
}

fn Notepad.note_joint(edit self, at: StepIndex, cabinet: Cabinet) {
  if symptoms.inspect(cabinet, at) is :open(count) { @counted[at] = count }
}

pub fn Notepad.note_total(edit self, cabinet: Cabinet) {
  in_view = Screw.all.map(size => symptoms.visible_screws(cabinet, size))
  @total = Total { in_view, saucer: cabinet.saucer }
}

// Drops what the move could have changed. To check what it did change would give away covered
// joints. A piece that has been turned or refitted is noted as it is now, if it was noted at all.
pub fn Notepad.note_move(edit self, move: Move, cabinet: Cabinet, before: ProofOnly<Cabinet>) {
  proved require @is_true_of(before) and cabinet.is_after(before, move)
  claim @is_true_of(cabinet)

  // It drops just the pushes and counts that it should.
  claim @total is none
  claim every at: StepIndex {
    @felt.get(at)
      == if (old self).keeps_push(at, move, cabinet) { (old @felt).get(at) } else { none }
  }

  claim every at: StepIndex {
    move.place() == at or @counted.get(at) == (old @counted).get(at)
  }

  claim if move.place() is some(at) {
    @counted.has(at) == (move is :fit(_, _) | :turn_in_place(_) | :screw(_))
  }

  // Each look is brought up to date, and none is added.
  claim every part: Part {
    @seen.get(part) == if (old @seen).has(part) { sighting_of(part, cabinet) } else { none }
  }

  for part in @seen.keys() { @note_look(part, cabinet) }
  @total = none

  moved = move.place() else return
  @felt.retain((at, push) => {
    if push is :slack { at != moved } else { not symptoms.rides_on(cabinet, at, moved) }
  })

  prove every at, push in @felt { is_true_push(push, cabinet, at) } by {
    prove is_true_push(push, before, at)
    prove symptoms.rests_on(cabinet, at, at)
    symptoms.other_wobbles_stay(before, cabinet, move, at)
  }

  // He says what a piece has in it whenever he fits it or screws it down.
  _ = @counted.swap_remove(moved)
  prove every at, count in @counted { is_true_count(count, cabinet, at) } by {
    prove at != moved and is_true_count(count, before, at)
  }

  if move is :fit(_, _) | :turn_in_place(_) | :screw(_) { @note_joint(moved, cabinet) }
}

spec fn Notepad.keeps_push(self, at: StepIndex, move: Move, cabinet: Cabinet) -> Bool {
  move.place() != at
    and (@felt.get(at) is some(:slack) or not symptoms.is_affected(cabinet, at, move))
}

pub spec fn Notepad.has_pushes_and_counts_of(self, other: Notepad) -> Bool {
  @total == other.total and every at: StepIndex {
    @felt.get(at) == other.felt.get(at) and @counted.get(at) == other.counted.get(at)
  }
}

pub fn Notepad.about(self, part: Part, cabinet: Cabinet, names: Names) -> Text {
  var facts = List<Text>()
  if cabinet.floor.has(part) { facts.push("OFF") }
  if cabinet.find(part) is some(at) and @felt.get(at) is some(push) { facts.push(push_words(push)) }
  if @seen.get(part) is some(sighting) {
    facts.push(cabinet.manual.step_for(part).looks())
    if sighting.place_of is some(place) { facts.push(place.position) }
    if sighting.is_backwards {
      facts.push(if part.shape.is_metal { "writing upside down" } else { "rough side showing" })
    }
  }

  if cabinet.find(part) is some(at) and @counted.get(at) is some(count) {
    facts.push(count_words(count, names))
  }

  if facts.is_empty() { "?" } else { facts.join("; ") }
}

// Returns his name for a screw, and its length if he has told it.
pub fn Notepad.about_screw(self, size: Screw, names: Names) -> Text {
  name = names.screw(size)
  if @measured.has(size) { "{name} ({length_word(size)})" } else { name }
}

pub fn Notepad.about_total(self, names: Names) -> Text? {
  total = try @total
  in_view = names.sizes().map(size => "{total.in_view[Int(size)]} {names.screw(size)}")
  "In view: {in_view.join(", ")}. In the saucer: {screws_by_name(total.saucer, names)}."
}

fn count_words(count: Count, names: Names) -> Text {
  var words = "counted {screws_by_name(count.screws, names)}"
  if count.empty_holes > 0 {
    words += ", {count.empty_holes.with_noun("empty hole", "empty holes")}"
  }

  if count.blind_holes > 0 {
    words += ", {count.blind_holes.with_noun("hole that lines", "holes that line")} up with nothing"
  }

  words
}

// Returns words such as "1 greasy, 2 shiny".
fn screws_by_name(screws: [Screw], names: Names) -> Text {
  if screws.is_empty() { return "no screws" }
  sizes = names.sizes().filter(size => screws.has(size))
  sizes.map(size => "{screws.count(screw => screw == size)} {names.screw(size)}").join(", ")
}

table push_words(push: Push) -> Str {
  :firm    => "solid"
  :slack   => "LOOSE at its own screws"
  :carried => "sways with something else"
}

table length_word(size: Screw) -> Str {
  :short  => "fingernail"
  :medium => "paperclip"
  :long   => "thumb"
}
