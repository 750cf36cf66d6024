// The cabinet as it really stands in the caller's room. Only this module can move a part.
import ./manual { Manual, StepIndex }
import ./parts { Part, Screw }

// What's installed in the place that one step describes.
pub data Place { part: Part? = none, screws: List<Screw> = [] }

pub type Cabinet {
  pub readonly manual: Manual,
  pub readonly places: List<Place>,
  pub readonly floor: List<Part>,    // the loose pieces
  pub readonly saucer: List<Screw>,  // the loose screws
  pub readonly backwards: Set<Part>,
}
  claim @places.size == @manual.steps.size

  // Every piece and screw in the box is either installed or loose, exactly once.
  claim every part: Part {
    @places.count(place => place.part == part) + @floor.count(loose => loose == part)
      == @manual.steps.count(step => step.part == part)
  }
  claim every size: Screw {
    @places.sum(place => place.screws.count(screw => screw == size))
        + @saucer.count(screw => screw == size)
      == @manual.steps.sum(step => if step.screw == size { step.holes } else { 0 })
  }

  // No piece is ever left hanging from one that isn't there, and no screw sits in thin air.
  claim every at, step in @manual.steps {
    every under in step.fixed_to { @places[at].part is none or @places[under].part is not none }
  }
  claim every place in @places { place.part is not none or place.screws.is_empty() }

  // A piece is only ever in a place that it fits, so it can always go back there.
  claim every at, place in @places {
    if place.part is some(part) { part.fits_place_of(@manual.steps[at].part) }
  }

  // Each screw is in a hole.
  claim every at, place in @places { place.screws.size <= @holes_that_line_up(at) }

  claim every pub method { @manual == old @manual }

  // A piece only comes off if nothing that was on is fixed to it.
  claim every pub method {
    every at, step in @manual.steps {
      every under in step.fixed_to {
        if (old @places)[at].part is not none { @places[under].part == (old @places)[under].part }
      }
    }
  }

  // Nothing in a covered joint changes.
  claim every pub method {
    every at, place in @places {
      if (old self).is_covered(at) { place == (old @places)[at] }
    }
  }

pub type Move =
  | remove(StepIndex)  // Takes the piece off, along with its screws.
  | fit(Part, StepIndex)  // Puts a loose piece on, and screws it down.
  | turn(Part)  // Turns a loose piece around.
  | turn_in_place(StepIndex)  // Takes the piece off, turns it around, and fits it back.
  | unscrew(StepIndex)  // Takes a piece's screws out, and leaves it where it is.
  | screw(StepIndex)  // Fills a piece's empty holes with the screws that the manual asks for.

// The place that a move works on. Turning a loose piece has none.
pub fn Move.place(self) -> StepIndex? {
  match self {
    :remove(at) | :fit(_, at) | :turn_in_place(at) | :unscrew(at) | :screw(at) => at
    :turn(_) => none
  }
}

pub type Refusal =
  | held_by(StepIndex)
  | covered_by(StepIndex)
  | needs(StepIndex)
  | place_is_empty
  | place_is_taken(Part)
  | not_loose
  | wrong_shape
  | no_screws_in
  | no_hole
  | no_screw_fits

// Opens the box, so that everything is loose.
pub fn Cabinet.new(take manual: Manual) -> Cabinet {
  claim result.manual == old manual and result.backwards.is_empty()
  claim result.floor.size == result.places.size
    and every place in result.places { place.part is none }
  claim every size: Screw {
    result.saucer.count(screw => screw == size) == result.manual.needs(0, size)
  }

  var saucer = List<Screw>()
  for at, step in manual.steps {
    invariant every size: Screw {
      saucer.count(screw => screw == size)
        == manual.steps[..at].sum(done => if done.screw == size { done.holes } else { 0 })
    }

    saucer.append(List.filled(step.holes, step.screw))
  }

  places = List.filled(manual.steps.size, Place {})
  floor = manual.steps.map(step => step.part)
  Cabinet { manual, places, floor, saucer, backwards: Set() }
}

pub fn Cabinet.is_on(self, at: StepIndex) -> Bool { @places[at].part is not none }

// Returns the piece in a place that's known to have one.
pub fn Cabinet.part_at(self, at: StepIndex) -> Part {
  @places[at].part else panic("there's a piece in this place")
}

pub fn Cabinet.find(self, part: Part) -> StepIndex? {
  @places.find_where(place => place.part == part)
}

// Returns the pieces that this one is fixed to.
pub fn Cabinet.supports(self, at: StepIndex) -> List<Part> {
  require at < @places.size and @is_on(at)
  claim never panics
  claim result.size == @manual.steps[at].fixed_to.size
  claim every i, under in @manual.steps[at].fixed_to { @places[under].part == result[i] }

  @manual.steps[at].fixed_to.map(under => @part_at(under))
}

// Returns a piece that holds this one in place, if there is one.
pub fn Cabinet.holder(self, at: StepIndex) -> StepIndex? {
  for other in at + 1..@places.size {
    if @is_on(other) and @manual.steps[other].fixed_to.has(at) { return other }
  }

  none
}

// Returns a piece that hides this place's screws, unless there's some way to get at them.
pub fn Cabinet.cover(self, at: StepIndex) -> StepIndex? {
  require at < @places.size
  claim (result is not none) == @is_covered(at)
  claim if result is some(cover) { @manual.steps[at].behind.has(cover) }
  claim never panics

  behind = @manual.steps[at].behind
  if behind.all(cover => @is_on(cover)) { behind.first() } else { none }
}

pub spec fn Cabinet.is_covered(self, at: Int) -> Bool {
  @manual.steps[at].behind.size > 0
    and every cover in @manual.steps[at].behind { @places[cover].part is not none }
}

// A screw needs a hole in the piece that lines up with one in its place. A twin may have too few,
// and one hole misses if the piece is backwards.
pub fn Cabinet.usable_holes(self, at: StepIndex) -> Int {
  require at < @places.size
  claim result == @holes_that_line_up(at)
  claim never panics

  part = @places[at].part else return 0
  prove @places.count(place => place.part == part) > 0
  min(@manual.step_for(part).holes, @manual.steps[at].holes) - Int(@backwards.has(part))
}

pub spec fn Cabinet.holes_that_line_up(self, at: Int) -> Int {
  part = @places[at].part else return 0
  min(@manual.holes_in(part), @manual.steps[at].holes) - if @backwards.has(part) { 1 } else { 0 }
}

// Whether everything is as the manual says.
pub fn Cabinet.is_right(self) -> Bool {
  claim result == every at in 0..@places.size { @matches_step(at) }

  for at in 0..@places.size {
    if not @is_step_right(at) { return false }
  }

  true
}

pub spec fn Cabinet.matches_step(self, at: Int) -> Bool {
  step = @manual.steps[at]
  @places[at].part == step.part
    and not @backwards.has(step.part)
    and @places[at].screws.size == step.holes
    and every screw in @places[at].screws { screw == step.screw }
}

pub fn Cabinet.is_step_right(self, at: StepIndex) -> Bool {
  claim result == @matches_step(at)

  step = @manual.steps[at]
  @places[at].part == step.part
    and not @backwards.has(step.part)
    and @places[at].screws == List.filled(step.holes, step.screw)
}

pub fn Cabinet.apply(edit self, move: Move) {
  require @has_place_for(move)
  claim if fails { identical(self, old self) }

  // A move that should work does, and the reason for refusing any other is true.
  claim never panics
  claim succeeds == (old self).allows(move)
  claim if fails refusal { (old self).is_true_of(move, refusal) }

  // A move does what was asked, and touches nothing else.
  claim if succeeds { @follows(old self, move) }
  claim every at, place in @places { move.place() == at or place == (old @places)[at] }
  claim every part: Part {
    (@backwards.has(part) != (old @backwards).has(part))
      == (succeeds and (old self).turns(move, part))
  }

  match move {
    :remove(at) => @remove(at)
    :fit(part, at) => @fit(part, at)
    :turn(part) => @turn(part)
    :turn_in_place(at) => @turn_in_place(at)
    :unscrew(at) => {
      @reach(at)
      if @places[at].screws.is_empty() { fail Refusal.no_screws_in }
      @empty_holes(at)
    }
    :screw(at) => {
      @drive(at, @manual.steps[at].screw)
      @tighten(at)
    }
  }
}

fn Cabinet.has_place_for(self, move: Move) -> Bool {
  at = move.place() else return true
  at < @places.size
}

spec fn Cabinet.allows(self, move: Move) -> Bool {
  match move {
    :remove(at) | :turn_in_place(at) => @is_in_reach(at)
      and not any other in 0..@places.size { @holds(other, at) }
    :fit(part, at) => @floor.has(part)
      and part.fits_place_of(@manual.steps[at].part)
      and @places[at].part is none
      and not @is_covered(at)
      and every under in @manual.steps[at].fixed_to { @places[under].part is not none }
    :turn(part) => @floor.has(part)
    :unscrew(at) => @is_in_reach(at) and @places[at].screws.size > 0
    :screw(at) => @is_in_reach(at)
      and @places[at].screws.size < @holes_that_line_up(at)
      and @saucer.has(@manual.steps[at].screw)
  }
}

spec fn Cabinet.turns(self, move: Move, part: Part) -> Bool {
  move == :turn(part) or (move is :turn_in_place(at) and @places[at].part == part)
}

// He can only give a reason that's about the screws if he can see them.
spec fn Cabinet.is_true_of(self, move: Move, refusal: Refusal) -> Bool {
  at = move.place()
    else return refusal is :not_loose and move is :turn(part) and not @floor.has(part)
  step = @manual.steps[at]
  place = @places[at]
  match refusal {
    :held_by(other) => move is :remove(_) | :turn_in_place(_) and @holds(other, at)
    :covered_by(cover) => @is_covered(at) and step.behind.has(cover)
    :needs(under) => move is :fit(_, _) and step.fixed_to.has(under) and @places[under].part is none
    :place_is_empty => move is not :fit(_, _) and place.part is none
    :place_is_taken(other) => move is :fit(_, _) and place.part == other
    :not_loose => move is :fit(part, _) and not @floor.has(part)
    :wrong_shape => move is :fit(part, _) and not part.fits_place_of(step.part)
    :no_screws_in => move is :unscrew(_) and @is_in_reach(at) and place.screws.is_empty()
    :no_hole =>
      move is :screw(_) and @is_in_reach(at) and place.screws.size >= @holes_that_line_up(at)
    :no_screw_fits => move is :screw(_)
      and @is_in_reach(at)
      and place.screws.size < @holes_that_line_up(at)
      and not @saucer.has(step.screw)
  }
}

// Whether the move has been made, and has left every other place as it was.
pub spec fn Cabinet.is_after(self, before: Cabinet, move: Move) -> Bool {
  @manual == before.manual
    and @has_place_for(move)
    and before.allows(move)
    and @follows(before, move)
    and every at in 0..@places.size {
      move.place() == at
        or (@places[at] == before.places[at]
          and @holes_that_line_up(at) == before.holes_that_line_up(at))
    }
}

spec fn Cabinet.follows(self, before: Cabinet, move: Move) -> Bool {
  match move {
    :remove(at) => @places[at].part is none
    :fit(part, at) => @places[at].part == part and @is_topped_up([], at)
    :turn(_) => true
    :turn_in_place(at) => @places[at].part == before.places[at].part and @is_topped_up([], at)
    :unscrew(at) => @places[at].part == before.places[at].part and @places[at].screws.is_empty()
    :screw(at) =>
      @places[at].part == before.places[at].part and @is_topped_up(before.places[at].screws, at)
  }
}

// He has added only proper screws, and has stopped only for lack of a hole or of a screw.
spec fn Cabinet.is_topped_up(self, had: [Screw], at: StepIndex) -> Bool {
  proper = @manual.steps[at].screw
  has = @places[at].screws
  had.is_prefix_of(has)
    and (every i in had.size..has.size { has[i] == proper })
    and has.size <= @holes_that_line_up(at)
    and (has.size == @holes_that_line_up(at) or not @saucer.has(proper))
}

spec fn Cabinet.holds(self, other: Int, at: Int) -> Bool {
  0 <= other < @places.size
    and @places[other].part is not none
    and any under in @manual.steps[other].fixed_to { under == at }
}

spec fn Cabinet.is_in_reach(self, at: Int) -> Bool {
  @places[at].part is not none and not @is_covered(at)
}

fn Cabinet.remove(edit self, at: StepIndex) {
  if @holder(at) is some(holder) { fail Refusal.held_by(holder) }
  @reach(at)
  part = @places[at].part else fail Refusal.place_is_empty
  @empty_holes(at)
  @places[at].part = none
  @floor.push(part)
}

fn Cabinet.fit(edit self, part: Part, at: StepIndex) {
  @put(part, at)
  @tighten(at)
}

// Puts a loose piece in a place, with no screws yet.
pub fn Cabinet.put(edit self, part: Part, at: StepIndex) {
  step = @manual.steps[at]
  loose = @floor.find(part) else fail Refusal.not_loose
  if not part.fits_place_of(step.part) { fail Refusal.wrong_shape }
  if @places[at].part is some(other) { fail Refusal.place_is_taken(other) }
  if step.fixed_to.first_where(under => not @is_on(under)) is some(gap) { fail Refusal.needs(gap) }
  if @cover(at) is some(cover) { fail Refusal.covered_by(cover) }
  @places[at].part = @floor.remove(loose)
}

pub fn Cabinet.turn(edit self, part: Part) {
  if not @floor.has(part) { fail Refusal.not_loose }
  if not @backwards.swap_remove(part) { @backwards.add(part) }
}

// Once the piece is off, nothing can stop it from going back on.
fn Cabinet.turn_in_place(edit self, at: StepIndex) {
  require at < @places.size
  claim never panics
  claim @manual == old @manual
  claim succeeds == (old self).allows(:turn_in_place(at))
  claim if fails refusal {
    identical(self, old self) and @is_true_of(:turn_in_place(at), refusal)
  }

  claim if succeeds { @follows(old self, :turn_in_place(at)) }
  claim every other, place in @places { other == at or place == (old @places)[other] }
  claim every part: Part {
    (@backwards.has(part) != (old @backwards).has(part))
      == (succeeds and (old @places)[at].part == part)
  }

  part = @places[at].part else fail Refusal.place_is_empty
  @remove(at)
  @turn(part)
  @fit(part, at)
}

// Drives in one loose screw, of any size.
pub fn Cabinet.drive(edit self, at: StepIndex, screw: Screw) {
  @reach(at)
  if @places[at].screws.size >= @usable_holes(at) { fail Refusal.no_hole }
  loose = @saucer.find(screw) else fail Refusal.no_screw_fits
  @places[at].screws.push(@saucer.remove(loose))
}

// Drives in the proper screws, until it runs out of holes or of screws.
fn Cabinet.tighten(edit self, at: StepIndex) {
  holes = @usable_holes(at)
  while @places[at].screws.size < holes {
    invariant (old @places)[at].screws.is_prefix_of(@places[at].screws)
    invariant every i in (old @places)[at].screws.size..@places[at].screws.size {
      @places[at].screws[i] == @manual.steps[at].screw
    }

    loose = @saucer.find(@manual.steps[at].screw) else return
    @places[at].screws.push(@saucer.remove(loose))
  }
}

fn Cabinet.empty_holes(edit self, at: StepIndex) {
  @saucer.append(replace(edit @places[at].screws, []))
}

// Fails unless there's a piece here, and a screwdriver can get at it.
fn Cabinet.reach(self, at: StepIndex) {
  if not @is_on(at) { fail Refusal.place_is_empty }
  if @cover(at) is some(cover) { fail Refusal.covered_by(cover) }
}
