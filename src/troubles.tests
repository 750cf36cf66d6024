import random
import ./call { Call }
import ./callers { remark }
import ./chance { pick }
import ./helpers/truth { is_hidden }
import ./reading/commands
import ./screen

test "he announces each trouble in a paragraph of its own, after the same greeting" {
  plain = Call(4257)
  troubled = Call(4257, [:hurry, :plaster, :fright, :checked])
  expect troubled.puzzle == plain.puzzle and troubled.caller == plain.caller
  expect screen.spoken(troubled, troubled.greeting()) == """
    {screen.spoken(plain, plain.greeting())}
    Derek: I haven't got long.
    Derek: My arm's in plaster, so I can only push a piece if I can see its
           screws.
    Derek: It nearly had my foot, so I'm not pushing it again.
    Derek: I've checked, and every piece is in its place and the right way round.
    """
}

test "in a hurry, he starts with 20 patience and never has more" {
  var call = Call(4256, [:hurry])
  expect screen.status(call) == "[patience ####################.......... 20, moves 0]"
  asked = each(0..6)
  for _ in 0..asked { _ = call.hear(:count_screws) }
  _ = call.hear(:blame(call.puzzle.mistake.at))
  expect call.patience == [20, 20, 20, 20, 19, 18][asked]
}

test "in a hurry, his moods come at the usual patience" {
  var call = Call(4256, [:hurry])
  for left in reverse 0..20 {
    said = call.hear(:count_screws)
    expect call.patience == left and said.contains("\n") == (left is 11 | 4 | 0)
    if left == 11 { expect said.ends_with(remark(call.caller, :cross)) }
  }

  expect call.stage == :over
}

// The same call with one trouble and with none, after he has taken a few pieces off.
fn partly_apart(number: u32, trouble: Trouble) -> (Call, Call) {
  var troubled = Call(number, [trouble]), plain = Call(number), rng = random.new(number)
  for _ in 0..number % 6 {
    free = plain.puzzle.names.parts().filter(part => {
      plain.cabinet.find(part) is some(at)
        and plain.cabinet.holder(at) is none
        and not is_hidden(plain.cabinet, at)
    })

    part = pick(edit rng, free)
    expect troubled.hear(:remove(part)) == plain.hear(:remove(part))
  }

  (troubled, plain)
}

test "he refuses just the pushes that his trouble rules out, for 1 patience and no note" {
  trouble = each(Trouble.plaster, :fright, :checked)
  (troubled, plain) = partly_apart(u32(each(0..60)), trouble)
  for part in plain.puzzle.names.parts() {
    var asked = copy troubled, usual = copy plain
    said = asked.hear(:push(part))
    expect asked.patience == troubled.patience - 1 and asked.moves_made == troubled.moves_made
    expect asked.cabinet == troubled.cabinet

    place = plain.cabinet.find(part)
    if trouble == :fright and place is not none {
      expect said == "I told you, I'm not pushing it." and asked.notepad == troubled.notepad
    } else if trouble == :plaster and place is some(at) and is_hidden(plain.cabinet, at) {
      counted = usual.hear(:count(part))
      expect said == counted.replace("I can't see its screws.", "I can't get my arm in.")
      expect said != counted and asked.notepad == troubled.notepad
    } else {
      expect said == usual.hear(:push(part)) and asked.notepad == usual.notepad
    }
  }
}

test "a push that's refused leaves an earlier one in the notes" {
  var call = Call(4257, [:plaster])
  for request in [
    commands.Request.remove(:back_panel),
    :push(:corner_brace),
    :fit(:back_panel, none),
  ] {
    _ = call.hear(request)
  }

  expect call.hear(:push(:corner_brace)).starts_with("I can't get my arm in.")
  expect call.notepad.about(:corner_brace, call.cabinet, call.puzzle.names)
    == "LOOSE at its own screws"
}
