// Proves that neither the caller's words nor the notes give away anything about a covered joint.
// Each proof takes two cabinets that differ only in screws that he can't see, and shows that he
// says the same of both, or that the same is noted.
part of speech

import ../notepad { Notepad }

pub spec fn look_alike(a: Cabinet, b: Cabinet) -> Bool {
  a.manual == b.manual
    and a.floor == b.floor
    and identical(a.backwards, b.backwards)
    and every at in 0..a.places.size {
      a.places[at].part == b.places[at].part
        and (a.is_covered(at) or a.places[at].screws == b.places[at].screws)
    }
}

pub spec fn see_alike(a: Speaker, b: Speaker) -> Bool {
  look_alike(a.cabinet, b.cabinet)
    and identical(a.names, b.names)
    and a.answers_given == b.answers_given
}

pub proof fn looking_shows_nothing(a: Speaker, b: Speaker, part: Part, size: Screw) {
  require see_alike(a, b)
  claim a.look(part) == b.look(part)
  claim a.look_at_screws(size) == b.look_at_screws(size)
  claim a.jargon(part) == b.jargon(part)

  prove a.cabinet.find(part) == b.cabinet.find(part)

  if a.cabinet.find(part) is some(at) { prove a.cabinet.supports(at) == b.cabinet.supports(at) }
}

pub proof fn counting_shows_nothing(a: Speaker, b: Speaker, part: Part) {
  require see_alike(a, b)
  claim a.count(part) == b.count(part)
}

pub proof fn counting_all_shows_nothing(a: Speaker, b: Speaker) {
  require see_alike(a, b), a.cabinet.saucer == b.cabinet.saucer
  claim a.count_screws() == b.count_screws()

  same_screws_in_view(a.cabinet, b.cabinet)
  prove if a.screws(a.cabinet.saucer) returns x and b.screws(b.cabinet.saucer) returns y { x == y }
}

proof fn same_screws_in_view(a: Cabinet, b: Cabinet) {
  require look_alike(a, b)
  claim Screw.all.map(size => symptoms.visible_screws(a, size))
    == Screw.all.map(size => symptoms.visible_screws(b, size))

  prove every size: Screw {
    symptoms.visible_screws(a, size) == symptoms.visible_screws(b, size)
  } by {
    places = range_list(0, a.places.size)
    sum_same(places, at => symptoms.in_view(a, at, size), at => symptoms.in_view(b, at, size))
  }
}

pub proof fn working_shows_nothing(
  a: Speaker,
  b: Speaker,
  move: Move,
  came_out: [Screw],
  refusal: Refusal,
) {
  require see_alike(a, b)
  claim a.done(move, came_out) == b.done(move, came_out)
  claim a.refuse(refusal) == b.refuse(refusal)
}

pub proof fn notes_show_nothing(
  a: Cabinet,
  b: Cabinet,
  notepad: Notepad,
  part: Part,
  names: Names,
) {
  require look_alike(a, b)
  claim notepad.about(part, a, names) == notepad.about(part, b, names)
}

pub fn refusals_show_nothing(take a: Cabinet, take b: Cabinet, move: Move) -> Bool {
  proved require look_alike(a, b) and a.saucer == b.saucer
  claim result

  prove if move.place() is some(at) and at < a.places.size {
    a.holder(at) == b.holder(at) and a.cover(at) == b.cover(at)
  }

  refusal(a, move) == refusal(b, move)
}

fn refusal(take cabinet: Cabinet, move: Move) -> Refusal? {
  cabinet.apply(move) catch refusal { return refusal }
  none
}

pub fn noting_shows_nothing(
  a: Cabinet,
  b: Cabinet,
  notepad: Notepad,
  part: Part,
) -> ProofOnly<Bool> {
  proved require look_alike(a, b)
  claim result

  var first = copy notepad, second = copy notepad
  first.note_look(part, a)
  second.note_look(part, b)
  proof_only(identical(first, second))
}

pub fn noting_a_count_shows_nothing(
  a: Cabinet,
  b: Cabinet,
  notepad: Notepad,
  part: Part,
) -> ProofOnly<Bool> {
  proved require look_alike(a, b)
  claim result

  prove a.find(part) == b.find(part)
  prove if a.find(part) is some(at) {
    a.is_covered(at) == b.is_covered(at) and a.holes_that_line_up(at) == b.holes_that_line_up(at)
  }

  var first = copy notepad, second = copy notepad
  first.note_count(part, a)
  second.note_count(part, b)
  proof_only(identical(first, second))
}

pub fn noting_the_total_shows_nothing(a: Cabinet, b: Cabinet, notepad: Notepad) -> ProofOnly<Bool> {
  proved require look_alike(a, b) and a.saucer == b.saucer
  claim result

  proof same_screws_in_view(a, b)
  var first = copy notepad, second = copy notepad
  first.note_total(a)
  second.note_total(b)
  proof_only(identical(first, second))
}

// Which notes a move keeps and drops doesn't depend on a covered joint either.
pub fn noting_a_move_shows_nothing(
  a: Cabinet,
  b: Cabinet,
  before_a: Cabinet,
  before_b: Cabinet,
  notepad: Notepad,
  move: Move,
) -> ProofOnly<Bool> {
  proved require look_alike(a, b) and a.is_after(before_a, move) and b.is_after(before_b, move)
  proved require notepad.is_true_of(before_a) and notepad.is_true_of(before_b)
  claim result

  var first = copy notepad, second = copy notepad
  first.note_move(move, a, proof_only(before_a))
  second.note_move(move, b, proof_only(before_b))
  if move.place() is some(moved) {
    prove every at: StepIndex {
      symptoms.rests_on(a, at, moved) == symptoms.rests_on(b, at, moved)
    } by {
      symptoms.rests_alike(a, b, at, moved)
    }
  }

  proof_only(first.has_pushes_and_counts_of(second))
}
