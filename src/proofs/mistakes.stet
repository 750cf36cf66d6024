// Why a mistake leaves exactly one screw over: what the room is like after each step.
part of mistakes

spec fn piece_for(manual: Manual, mistake: Mistake, at: Int) -> Part {
  wanted = manual.steps[at].part
  if mistake.slip is not :swapped_twins { return wanted }
  if at == mistake.at { return manual.steps[twin_step(manual, mistake)].part }
  if at == twin_step(manual, mistake) { manual.steps[mistake.at].part } else { wanted }
}

spec fn twin_step(manual: Manual, mistake: Mistake) -> Int {
  manual.steps.find_where(other => other.part == manual.steps[mistake.at].part.twin())
    else mistake.at
}

spec fn has_pieces_up_to(cabinet: Cabinet, done: Int, mistake: Mistake) -> Bool {
  manual = cabinet.manual
  cabinet.floor.size == manual.steps.size - done
    and (every at in 0..done { cabinet.places[at].part == piece_for(manual, mistake, at) })
    and (every at in done..manual.steps.size { cabinet.places[at].part is none })
    and every part: Part {
      cabinet.backwards.has(part)
        == (mistake.slip is :backwards
          and mistake.at < done
          and part == manual.steps[mistake.at].part)
    }
}

spec fn has_screws_up_to(cabinet: Cabinet, done: Int, mistake: Mistake) -> Bool {
  every size: Screw {
    cabinet.saucer.count(screw => screw == size) == in_saucer(cabinet.manual, mistake, done, size)
  }
}

spec fn is_first_wrong(cabinet: Cabinet, done: Int, mistake: Mistake) -> Bool {
  every at in 0..done {
    at > mistake.at or cabinet.matches_step(at) == (at < mistake.at)
  }
}

// The screws of one size that are left once this many steps are done.
spec fn in_saucer(manual: Manual, mistake: Mistake, done: Int, size: Screw) -> Int {
  needed = manual.needs(done, size)
  step = manual.steps[mistake.at]
  if done <= mistake.at { return needed }
  if mistake.slip is :shorter_screw(shorter) and size == shorter { return max(needed - 1, 0) }
  if size != step.screw { return needed }

  // Between the twins, the screw is only over if the first was the one with more holes.
  twin = twin_step(manual, mistake)
  if mistake.slip is :swapped_twins and done <= twin and step.holes < manual.steps[twin].holes {
    return needed
  }

  needed + 1
}

proof fn parts_differ(manual: Manual) {
  claim every a in 0..manual.steps.size {
    every b in 0..a { manual.steps[a].part != manual.steps[b].part }
  }
}

proof fn twin_is_later(manual: Manual, mistake: Mistake) {
  require can_make(manual, mistake), mistake.slip is :swapped_twins
  claim mistake.at < twin_step(manual, mistake) < manual.steps.size
  claim can_be_swapped(manual.steps[mistake.at], manual.steps[twin_step(manual, mistake)])
}

// The holes that he finds at one step, once its piece is on.
spec fn holes_found(manual: Manual, mistake: Mistake, at: Int) -> Int {
  holes = manual.steps[at].holes
  twin = twin_step(manual, mistake)
  match mistake.slip {
    :backwards if at == mistake.at => holes - 1
    :swapped_twins if at == mistake.at or at == twin =>
      min(manual.steps[mistake.at].holes, manual.steps[twin].holes)
    else => holes
  }
}

// The screws of one size that he tries to put in at one step.
spec fn screws_for(manual: Manual, mistake: Mistake, at: Int, size: Screw) -> Int {
  proper = if size == manual.steps[at].screw { holes_found(manual, mistake, at) } else { 0 }
  if at != mistake.at { return proper }
  match mistake.slip {
    :shorter_screw(shorter) if size == shorter => 1
    :shorter_screw(_) | :skipped_screw => max(proper - 1, 0)
    :backwards | :swapped_twins => proper
  }
}

proof fn step_takes_its_screws(manual: Manual, mistake: Mistake, at: Int, size: Screw) {
  require can_make(manual, mistake), 0 <= at < manual.steps.size
  claim in_saucer(manual, mistake, at + 1, size)
    == max(in_saucer(manual, mistake, at, size) - screws_for(manual, mistake, at, size), 0)
  claim at > mistake.at
    or in_saucer(manual, mistake, at, size) >= screws_for(manual, mistake, at, size)
}

proof fn only_screw(screws: [Screw], leftover: Screw) {
  require every size: Screw {
    screws.count(screw => screw == size) == Int(size == leftover)
  }

  claim screws == [leftover]
}

spec fn differs_by_screws_at(cabinet: Cabinet, before: Cabinet, at: Int) -> Bool {
  cabinet.manual == before.manual
    and identical(cabinet.backwards, before.backwards)
    and cabinet.places[at].part == before.places[at].part
    and every other, place in cabinet.places { other == at or place == before.places[other] }
}

spec fn has_driven(cabinet: Cabinet, before: Cabinet, at: Int, screws: [Screw]) -> Bool {
  cabinet.places[at].screws.size <= screws.size and every size: Screw {
    had = before.saucer.count(screw => screw == size)
    driven = min(screws.count(screw => screw == size), had)
    cabinet.saucer.count(screw => screw == size) == had - driven
      and cabinet.places[at].screws.count(screw => screw == size) == driven
  }
}
