// A player with no inside knowledge. It reads only what's printed, and types lines. It takes off
// whatever the caller says is in the way, unless the manual shows a much shorter way in.
import ../game { Game }
import ../helpers/manual_reader { read_manual }
import ../helpers/printed { unwrapped }
import ../manual { Manual }
import ../names

type Suspect { name: Text, at: Size, is_backwards: Bool, is_twin: Bool }

type MethodicalPlayer {
  game: Game,
  manual: Manual,
  nicknames: List<Text>,
  pushed: Set<Text> = Set(),
  seen_at: Map<Size, Text> = Map(),
  suspects: List<Suspect> = [],
  taken_off: List<Text> = [],
  transcript: Text = "",
}

fn MethodicalPlayer.say(edit self, line: Str) -> Text {
  reply = @game.handle(line)
  @transcript += "> {line}\n{reply}\n"
  if reply.contains("The line is dead") { panic("he hung up:\n{@transcript}") }
  unwrapped(reply)
}

fn MethodicalPlayer.names_in(self, said: Str) -> List<Text> {
  @nicknames.filter(name => said.lower_ascii().contains(name.lower_ascii()))
}

fn MethodicalPlayer.place_in(self, seen: Str) -> Size {
  @manual.steps.find_where(step => seen.contains(step.part.position)) else panic("{seen}")
}

// Follows a wobble down to its slack joint, and returns false if this piece is solid.
fn MethodicalPlayer.follow(edit self, name: Str) -> Bool {
  if @pushed.has(name) { return true }
  felt = @say("push {name}")
  if felt.contains("Solid") { return false }
  @pushed.add(name)
  seen = @say("look {name}")
  at = @place_in(seen)
  @seen_at[at] = name
  if felt.contains("its own screws") {
    is_twin = @manual.steps[at].mark is some(mark) and not seen.contains("with a {mark.words}")
    is_backwards = seen.contains("rough side") or seen.contains("upside down")
    @suspects.push(Suspect { name, at, is_backwards, is_twin })
    return true
  }

  supports = @names_in(seen).filter(other => other != name)
  if supports.any(support => @pushed.has(support)) { return true }
  for support in supports {
    if @follow(support) { return true }
  }

  panic("the wobble came from nowhere:\n{@transcript}")
}

fn MethodicalPlayer.insist(edit self, line: Str) {
  loop {
    reply = @say(line)
    (before, _) = reply.cut_text("[patience")
    if not before.contains("is holding it") and not before.contains("is in the way") { return }
    blocker = @names_in(before)[0]
    @take_off(blocker)
  }
}

fn MethodicalPlayer.take_off(edit self, name: Str) {
  if @taken_off.has(name) { return }
  @insist("remove {name}")
  @taken_off.push(name)
}

// Tries the names that suit the shape first, and then those that suit no shape.
fn MethodicalPlayer.find_name(edit self, at: Size) -> Text {
  if @seen_at.get(at) is some(name) { return name }
  fitting = names.names_for(@manual.steps[at].part.shape)
  guesses = @nicknames.filter(name => fitting.has(name))
    + @nicknames.filter(name => names.vague_names.has(name))
  for name in guesses {
    if @pushed.has(name) { continue }
    seen = @say("look {name}")
    if @place_in(seen) == at { return name }
  }

  panic("nothing is in that place")
}

// The steps that come off if he's asked for this one, and names the first cover of each joint.
fn MethodicalPlayer.comes_with(self, at: Size) -> Set<Size> {
  var off = Set.of([at])
  for later, step in @manual.steps {
    if step.fixed_to.has(at) or @manual.steps[at].behind.first() == later {
      off.add_all(@comes_with(later))
    }
  }

  off
}

// Opens the first suspect's joint by its other cover, if that saves taking off two pieces or more.
fn MethodicalPlayer.take_shortcut(edit self, suspects: [Suspect]) {
  [usual, other] = @manual.steps[suspects[0].at].behind[..] else return
  var anyway = Set<Size>()
  for suspect in suspects[1..] {
    if @manual.steps[suspect.at].behind.first() is some(cover) { anyway = @comes_with(cover) }
  }

  if @comes_with(other).union(anyway).size + 2 <= @comes_with(usual).union(anyway).size {
    name = @find_name(other)
    @take_off(name)
  }
}

fn MethodicalPlayer.solve(edit self, complaint: Str) {
  for name in @names_in(complaint) { _ = @follow(name) }
  suspects = @suspects.sorted_by(suspect => suspect.at)
  first = suspects[0]
  var moved = Map<Text, Size>()
  if first.is_twin {
    twin = @manual.steps[first.at].part.twin() else panic("it has a mark")
    twin_at = @manual.find(twin) else panic("twins come in pairs")
    other = @find_name(twin_at)
    _ = @say("blame {min(first.at, twin_at) + 1}")
    @take_off(first.name)
    @take_off(other)
    moved = Map.of_pairs([(first.name, twin_at), (other, first.at)])
  } else {
    _ = @say("blame {first.at + 1}")
    if first.is_backwards {
      @take_off(first.name)
      _ = @say("turn {first.name}")
    } else {
      @take_shortcut(suspects)
      if suspects.size == 2 { @insist("unscrew {first.name}") }
      for suspect in suspects {
        if not @taken_off.has(suspect.name) { @insist("screw {suspect.name}") }
      }
    }
  }

  // Whatever came off after the first twin goes back on after both twins are in place.
  for name, at in moved { _ = @say("fit {name} at {at + 1}") }
  for name in @taken_off.reversed() {
    if not moved.has(name) { _ = @say("fit {name}") }
  }
}

fn play(number: u32) -> MethodicalPlayer {
  var game = Game.endless(number)
  opening = game.opening()
  manual = read_manual(opening)
  expect read_manual(game.handle("manual")) == manual

  rows = game.handle("notes").lines().filter(line => line.ends_with("?")).map(line => Text(line))
  nicknames = rows.map(row => Text(row.trim_suffix("?").trim()))
  var player = MethodicalPlayer { game, manual, nicknames }
  player.solve(unwrapped(opening))
  player
}

fn check_wins(number: u32) {
  player = play(number)
  call = player.game.call
  expect call.cabinet.is_right() and call.is_step_named and not call.has_accused_falsely
  expect player.transcript.contains("[*] Fixed") and player.transcript.contains("[*] Named")
}

test "a methodical player fixes the cabinet and names the step in time" {
  check_wins(u32(each(0..500)))
}

test "it wins a call with any other number too" (number: u32) { check_wins(number) }

test "it wins calls in which the way in that he names first takes too long" {
  check_wins(each(2_322_414_500, 2_847_154_809, 3_671_660_409))
}
