// What the player who never guesses can be sure of from the screen alone. It lists every mistake
// that he could have made, and every place that each of his names could mean, and crosses out only
// what can't be true. It takes no hint from a name, and doesn't know which mistakes the game likes
// to deal.
import random
import ../cabinet { Cabinet }
import ../call { Call }
import ../evidence
import ../manual { Manual }
import ../mistakes { Mistake }
import ../names { screw_names }
import ../parts { Screw }
import ../reading/commands
import ../screen
import ../symptoms
import ../troubles { Trouble }
import ./manual_reader { read_manual }
import ./printed { answer_in, unwrapped }
import ./truth { part_at }

pub type Verb =
  | complaint  // He says this one without being asked.
  | look
  | push
  | count
  | remove  // A refusal names what's holding or covering the piece.

pub type Question =
  | about(Verb, Text)  // a piece, by his name for it
  | length(Text)       // of a screw, by his name for it
  | total

pub fn Question.line(self) -> Text {
  match self {
    :about(verb, name) => "{verb.name} {name}"
    :length(name) => "look {name}"
    :total => "count"
  }
}

// A mistake, and which of his words goes with each size of screw.
pub data Theory { mistake: Mistake, cabinet: Cabinet, called: Map<Screw, Text> }

// Some phrases that he'd use if a theory were true, and the other places whose pieces he'd name.
pub data Forecast { phrases: List<Text>, named: List<Size> = [] }

// What he did say about a piece.
type Clue { verb: Verb, name: Text, said: Text, named: List<Text> }

pub type Knowledge {
  pub readonly manual: Manual,
  pub readonly theories: List<Theory>,
  pub readonly places: Map<Text, List<Size>>,
  greeting: Text,
  clues: List<Clue> = [],
}

// Reads the start of a call, and the blank notes.
pub fn Knowledge.new(opening: Str, notes: Str) -> Knowledge {
  manual = read_manual(opening)
  (_, some(greeting)) = unwrapped(opening).cut_text("Hello?") else panic("he speaks")
  (complaint, _) = greeting.cut_text("And before you ask")

  anywhere = List.filled_by(manual.steps.size, at => Size(at))
  rows = notes.lines().filter(line => line.ends_with("?"))
  places = Map.of(rows, row => (Text(row.trim_suffix("?").trim()), anywhere))

  sizes = Screw.all.filter(size => manual.screw_count(size) > 0)
  namings = pairings(sizes, screw_names.filter(word => notes.contains(word)))
  var theories = List<Theory>()
  for mistake in mistakes.possible(manual) {
    if greeting.contains("I've checked") and mistake.slip is :backwards | :swapped_twins {
      continue
    }

    cabinet = mistakes.build(manual, mistake)
    theories += namings.map(called => Theory { mistake, cabinet, called })
  }

  theories.retain(theory => complaint.contains(theory.name_of(theory.cabinet.saucer[0])))
  var known = Knowledge { manual, theories, places, greeting }
  for name in known.names_in(complaint) { known.take_in(:about(:complaint, name), "It wobbles.") }
  known
}

// Lists every way to give each size its own word.
fn pairings(sizes: [Screw], words: [Text]) -> List<Map<Screw, Text>> {
  [word, ..] = words else return [Map()]
  var all = List<Map<Screw, Text>>()
  for size in sizes {
    for rest in pairings(sizes.filter(other => other != size), words[1..]) {
      all.push(Map.of_pairs([(size, word)] + rest.map((other, name) => (other, name))))
    }
  }

  all
}

fn Theory.name_of(self, size: Screw) -> Text { @called.get(size) else panic("it's in the box") }

pub fn Knowledge.is_sure_of_the_mistake(self) -> Bool {
  @theories.all(theory => theory.mistake == @theories[0].mistake)
}

pub fn Knowledge.places_of(self, name: Str) -> List<Size> {
  @places.get(name) else panic("he has no name like {name}")
}

pub fn Knowledge.names_at(self, at: Size) -> List<Text> {
  @places.filter_map((name, places) => if places.has(at) { name } else { none })
}

pub fn Knowledge.has_asked(self, verb: Verb, name: Str) -> Bool {
  @clues.any(clue => clue.verb == verb and clue.name == name)
}

pub fn Knowledge.complained_of(self) -> List<Text> {
  @places.keys().filter(name => @has_asked(:complaint, name))
}

fn Knowledge.names_in(self, said: Str) -> List<Text> {
  @places.keys().filter(name => said.lower_ascii().contains(name.lower_ascii()))
}

// `at` is the place of the piece that's asked about, if one is.
pub fn Knowledge.forecast(self, theory: Theory, question: Question, at: Size = 0) -> Forecast {
  match question {
    :about(verb, _) => @forecast_about(theory, verb, at)
    :length(name) => {
      size = theory.called.keys().filter(size => theory.name_of(size) == name)[0]
      Forecast { phrases: [["fingernail", "paperclip", "thumb"][Int(size)]] }
    }
    :total => Forecast {
      phrases: theory.called.map(
        (size, name) => " {symptoms.visible_screws(theory.cabinet, size)} {name}"
      ),
    }
  }
}

pub fn Knowledge.forecast_about(self, theory: Theory, verb: Verb, at: Size) -> Forecast {
  cabinet = theory.cabinet
  match verb {
    :complaint if symptoms.push(cabinet, at) == :firm => Forecast { phrases: ["Solid"] }
    :complaint => Forecast { phrases: ["wobbles"] }
    :look => {
      part = part_at(cabinet, at)
      var phrases: List<Text> = [@manual.steps[at].part.position]
      phrases.push(finish(part.shape.is_metal, cabinet.backwards.has(part)))
      if @manual.step_for(part).mark is some(mark) { phrases.push("with a {mark.words}") }
      Forecast { phrases, named: @manual.steps[at].fixed_to }
    }
    :push if @greeting.contains("not pushing") => Forecast { phrases: ["not pushing"] }
    :push if @greeting.contains("in plaster") and cabinet.cover(at) is some(cover) => blocked(cover)
    :push => Forecast { phrases: [feel(symptoms.push(cabinet, at))] }
    :count => match symptoms.inspect(cabinet, at) {
      :covered_by(cover) => blocked(cover)
      :open(count) => Forecast { phrases: [theory.joint(count)] }
    }
    :remove if cabinet.holder(at) is some(holder) => Forecast {
      phrases: ["holding"],
      named: [holder],
    }
    :remove if cabinet.cover(at) is some(cover) => blocked(cover)
    :remove => Forecast { phrases: ["It's off"] }
  }
}

fn blocked(cover: Size) -> Forecast { Forecast { phrases: ["in the way"], named: [cover] } }

table finish(is_metal: Bool, is_backwards: Bool) -> Str {
  true  | false => "right way up"
  true  | true  => "upside down"
  false | false => "smooth side"
  false | true  => "rough side"
}

table feel(push: symptoms.Push) -> Str {
  :firm    => "Solid"
  :slack   => "its own screws"
  :carried => "on tight"
}

fn Theory.joint(self, count: symptoms.Count) -> Text {
  (screws, empty, blind) = (count.screws, count.empty_holes, count.blind_holes)
  sizes = @called.keys().filter(size => screws.has(size)).sorted_by(size => @name_of(size))
  groups = sizes.map(size => {
    screws.count(screw => screw == size).with_noun("{@name_of(size)} one", "{@name_of(size)} ones")
  })

  spare = if empty > 0 { "And {empty} empty" } else if blind > 0 { "And {blind} hole" } else { end }
  "got {groups.join(" and ")} in it. {spare}"
}

// This goes after each answer, so that a forecast can say that he has no more to add.
const end: Text = "(end)"

pub fn Knowledge.learn(edit self, question: Question, reply: Str) {
  @take_in(question, answer_in(reply))
}

fn Knowledge.take_in(edit self, question: Question, answer: Str) {
  if question is :about(verb, name) {
    named = @names_in(answer).filter(other => other != name)
    @clues.push(Clue { verb, name, said: "{answer} {end}", named })
  } else {
    (said, _) = answer.cut_text("In the saucer")
    @theories = @theories.filter(theory => @forecast(theory, question).is_heard_in(said))
  }

  loop {
    before = copy @places
    for clue in copy @clues { @cross_out_by(clue) }
    @give_each_place_one_name()
    if @places == before { return }
  }
}

fn Forecast.is_heard_in(self, said: Str) -> Bool { @phrases.all(phrase => said.contains(phrase)) }

fn Knowledge.cross_out_by(edit self, clue: Clue) {
  places = @places_of(clue.name)
  @theories = @theories.filter(theory => places.any(at => @fits(theory, clue, at)))
  left = places.filter(at => @theories.any(theory => @fits(theory, clue, at)))
  @places[clue.name] = left

  // Which pieces he names goes by the manual alone, so any theory will do.
  nameable = left.flat_map(at => @forecast_about(@theories[0], clue.verb, at).named)
  for name in clue.named { @keep_places(name, at => nameable.has(at)) }
}

fn Knowledge.fits(self, theory: Theory, clue: Clue, at: Size) -> Bool {
  forecast = @forecast_about(theory, clue.verb, at)
  forecast.is_heard_in(clue.said)
    and forecast.named.all(other => clue.named.any(name => @places_of(name).has(other)))
}

fn Knowledge.keep_places(edit self, name: Str, is_kept: fn(Size) -> Bool) {
  left = @places_of(name).filter(is_kept)
  @places[name] = left
}

// If some names have only as many places between them, no other name can have one of those.
fn Knowledge.give_each_place_one_name(edit self) {
  for name in @places.keys() {
    taken = copy @places_of(name)
    others = @places.keys().filter(other => @places_of(other).any(at => not taken.has(at)))
    if @places.size - others.size < taken.size { continue }
    for other in others { @keep_places(other, at => not taken.has(at)) }
  }
}

fn printed_answer(take call: Call, question: Question) -> Text {
  :say(request) = commands.parse(question.line(), call.puzzle) else panic("it's a request")
  said = call.hear(request)
  "{screen.spoken(call, said)}\n{screen.status(call)}"
}

fn check_allows_the_truth(known: Knowledge, call: Call) {
  names = call.puzzle.names
  expect known.theories.any(theory => {
    theory.mistake == call.puzzle.mistake
      and names.sizes().all(size => theory.name_of(size) == names.screw(size))
  })

  for at in 0..call.cabinet.places.size {
    expect known.places_of(names.piece(part_at(call.cabinet, at))).has(at)
  }
}

test "his answers never rule out the truth, and they leave one mistake just if the call is settled" {
  number = u32(each(0..30))
  call = Call(number, [each(Trouble.plaster, :fright)])
  var known = Knowledge(screen.opening(call, :endless), screen.notes(call))
  var rng = random.new(number)
  var questions: List<Question> = [:total]
  for word in known.theories[0].called.values() { questions.push(:length(word)) }
  for name in known.places.keys() {
    questions += [Verb.look, :push, :count].map(verb => Question.about(verb, name))
  }

  rng.shuffle(edit questions)
  for question in questions {
    known.learn(question, printed_answer(call, question))
    check_allows_the_truth(known, call)
  }

  expect known.is_sure_of_the_mistake() == evidence.is_settled(call.puzzle, call.troubles)
}
