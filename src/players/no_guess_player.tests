// A player who never guesses. It asks until only one mistake is left and it's sure of every name
// in the repair, and only then makes a move. It sees nothing but the screen.
import ../cabinet { Cabinet, Move }
import ../game { Game }
import ../helpers/player_knowledge { Knowledge, Question, Verb }
import ../repair

type NoGuessPlayer {
  game: Game,
  known: Knowledge,
  lines_said: Size = 0,
  has_blamed: Bool = false,
  transcript: Text,
}

fn NoGuessPlayer.say(edit self, line: Str) -> Text {
  if @game.call.stage != :talking { panic("he hung up:\n{@transcript}") }
  reply = @game.handle(line)
  @transcript += "\n> {line}\n{reply}"
  @lines_said += 1
  reply
}

fn NoGuessPlayer.ask(edit self, question: Question) {
  reply = @say(question.line())
  @known.learn(question, reply)
}

// The most theories that could be left after his answer.
fn left_after(known: Knowledge, question: Question, at: Size = 0) -> Int {
  var groups = Map<List<Text>, Int>()
  for theory in known.theories {
    groups.increment(known.forecast(theory, question, at).phrases)
  }

  groups.values().max() else panic("one theory is true")
}

// Asks about a piece only once it knows which that is.
fn question_about_the_mistake(known: Knowledge) -> Question {
  var choices: List<(Question, Size)> = [(:total, 0)], unnamed = List<Size>()
  for name in known.theories[0].called.values() { choices.push((:length(name), 0)) }
  for at in 0..known.manual.steps.size {
    names = known.names_at(at)
    for verb in [Verb.push, :count, :look] {
      question = Question.about(verb, names[0])
      if names.size == 1 {
        choices.push((question, at))
      } else if left_after(known, question, at) < known.theories.size {
        unnamed.push_unique(at)
      }
    }
  }

  (best, place) =
    choices.min_by(((question, at)) => left_after(known, question, at)) else panic("it can count")
  if left_after(known, best, place) < known.theories.size {
    best
  } else {
    question_to_name(known, unnamed)
  }
}

// Picks the question that's likeliest to bring up his name for one of these places.
fn question_to_name(known: Knowledge, wanted: [Size]) -> Question {
  if wanted.is_empty() { panic("no question would tell the mistakes apart") }
  var choices = List<(Question, F64)>()
  for name, places in known.places {
    for verb in [Verb.count, :remove, :look] {
      if known.has_asked(verb, name) { continue }
      named = places.map(at => known.forecast_about(known.theories[0], verb, at).named)

      // Anything but a look is only worth it if he's sure to refuse, and for the same reason.
      if verb != :look and not named.all(others => others == named[0]) { continue }
      var hits = named.count(others => others.any(other => wanted.has(other)))
      if verb == :look { hits += places.count(at => wanted.has(at)) }
      if hits > 0 {
        choices.push((:about(verb, name), F64(hits) / F64(places.size)))
      }
    }
  }

  (best, _) = choices.max_by(((_, odds)) => odds) else panic("a look settles any name")
  best
}

fn command_for(known: Knowledge, move: Move, cabinet: Cabinet) -> Text {
  at = match move {
    :remove(at) | :turn_in_place(at) | :unscrew(at) | :screw(at) => at
    :turn(part) | :fit(part, _) => cabinet.find(part) else panic("he put every piece on")
  }

  [name] = known.names_at(at)[..] else panic("it would be a guess")
  match move {
    :remove(_) => "remove {name}"
    :unscrew(_) => "unscrew {name}"
    :screw(_) => "screw {name}"
    :turn(_) | :turn_in_place(_) => "turn {name}"
    :fit(_, place) => "fit {name} at {place + 1}"
  }
}

// It waits until he has lost the 3 patience that the blame wins back.
fn NoGuessPlayer.blame_when_it_pays(edit self) {
  if @has_blamed or @lines_said < 3 { return }
  _ = @say("blame {@known.theories[0].mistake.at + 1}")
  @has_blamed = true
}

fn NoGuessPlayer.solve(edit self) {
  for name in @known.complained_of() { @ask(:about(:look, name)) }
  while not @known.is_sure_of_the_mistake() { @ask(question_about_the_mistake(@known)) }

  cabinet = copy @known.theories[0].cabinet
  moves = repair.shortest(cabinet)
  loop {
    @blame_when_it_pays()
    wanted = moves.filter_map(move => move.place()).filter(at => @known.names_at(at).size > 1)
    if wanted.is_empty() { break }
    @ask(question_to_name(@known, wanted))
  }

  for move in moves {
    @blame_when_it_pays()
    _ = @say(command_for(@known, move, cabinet))
  }
}

fn check_earns_every_star(number: u32) {
  var game = Game.shift(number)
  for row in 1..=5 {
    opening = if row == 1 { game.opening() } else { game.handle("next") }
    known = Knowledge(opening, game.handle("notes"))
    var player = NoGuessPlayer { game, known, transcript: opening }
    player.solve()
    if player.transcript.count("[*]") < 3 { panic("it lost a star:\n{player.transcript}") }
    if row == 5 {
      expect player.transcript.ends_with("15 stars out of 15. Employee of the month.")
    }

    game = player.game
  }
}

test "a player who never guesses earns all 15 stars" {
  check_earns_every_star(u32(5 * each(0..100)))
}

test "it earns them in a shift with any other number too" (number: u32) {
  check_earns_every_star(number)
}
