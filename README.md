# One Screw Left Over

You staff a furniture helpline. The caller has built a cabinet, it wobbles, and he has one screw left
over. You have the instructions. He has only his own names for the pieces, and he's sure that he did
everything right. Find the step that he got wrong, and talk him through the shortest repair that you
can before his patience ends.

    stet build
    tmp/main                # a new shift of five calls
    tmp/main --shift 4255   # the same shift every time
    tmp/main --call 4242    # the same call every time, then the next, with no troubles and no end

Call 4242 might go like this:

    push trough
    Clive: It sways, but it's on tight. Something it's fixed to is moving with it.

    look trough
    Clive: The trough? It's like a crate with no lid. It's sliding in and out at
           the front, fixed to the one the cat likes and the sword. The smooth
           side is showing.

## How to play
| Type | To |
|-|-|
| `look PIECE`, `push PIECE`, `count PIECE` | learn what a piece is, whether it wobbles, and what screws it has |
| `look screw`, `count` | learn how long the leftover is, and how many screws he can see |
| `remove PIECE`, `turn PIECE`, `fit PIECE`, `fit PIECE at STEP` | take a piece off, turn it around on the carpet, and put it on |
| `turn PIECE`, while it's on the cabinet | take it off, turn it around and fit it back, all in one move |
| `unscrew PIECE`, `screw PIECE` | work on a piece's screws, and leave it where it is |
| `blame STEP` | tell him where he went wrong |
| `notes`, `manual`, `help`, `hang up`, `next`, `quit` | see his names and what you've learned, and run your desk, for free |

Name a piece as he does. You may leave words out if the rest fit just one name, but keep them in order,
with nothing between them: `push bent`, `look at the dropped one`. "That", "the other one", "the back"
and "the one on the sword" name nothing. A line that isn't understood gets a hint, and is free. Other
small words, such as "on", "off" and "please", are dropped, so a line is taken to be about the one piece
that it names.

These marks are ignored around a word: `. , ! ? ; : … ( ) [ ]`, backticks, and straight or curly quotes,
single or double. A number keeps its sign.

He usually starts with 30 patience, and each request costs 1. Blaming the right step wins back 3, and blaming
one that he got right costs 3. He made one mistake: he skipped a screw, put a piece on backwards, mixed
up two pieces that look alike, or used a screw that's too short. The leftover is always the size that
the wrong step takes. A wobble spreads from the slack joint to everything that's fixed to that piece,
so follow it down. Then study the manual, since there's often more than one way in to a hidden joint.

The notes keep what he has told you from looks, pushes and counts. A push or a count stays there until
he makes a move that could change it. A screw's length stays for the whole call.

A call earns a star for fixing the cabinet, one for naming the step with no false accusation, and one
for using no more moves than the shortest repair. That repair turns a backwards piece in one move,
while it's on the cabinet.

## A shift
The calls get harder, since each caller after the first has his own troubles.

| Call | Troubles | Which call it is |
|-|-|-|
| 1 | none | the one with the shift's number |
| 2 | hurry | the next whose shortest repair is 7 moves or fewer, counting a `turn` as three |
| 3 | plaster | the next that's settled |
| 4 | fright | the next that's settled |
| 5 | hurry, fright, checked | the next that's settled, in which he skipped a screw or used one too short |

- **Hurry:** he starts with 20 patience, and never has more.
- **Plaster:** he can only push a piece while he can see its screws.
- **Fright:** he won't push any piece that's on the cabinet.
- **Checked:** every piece is in its place and the right way round. That's only a clue.

A call is *settled* if only one mistake fits his complaint and all the looks, pushes and counts that
he'd answer before the first move. When he won't push, the leftover's length and his counts are what
you have to go on.

A lost call doesn't end the shift. After the fifth, your stars earn a rank: Employee of the month for
15, Senior adviser for 11 to 14, Kept on for 6 to 10, and Moved to the warehouse below that.

## What's proved
The cabinet:
- Every piece and screw in the box is either installed or loose, exactly once, and no piece has more
  screws than holes that line up.
- No piece comes off while another is fixed to it, and nothing goes into or out of a covered joint.
- A move works whenever the pieces and screws allow it, does what was asked, and changes no other joint.
  A move that's refused changes nothing, and the reason is true: the piece that's said to be holding or
  covering really is.
- A piece on the cabinet can be turned exactly when it could be removed. That leaves the cabinet and the
  notes just as removing, turning and fitting it would (src/proofs/notepad.stet).
- A piece's screws and holes can be counted exactly when they aren't covered, and a count of the whole
  cabinet finds exactly the uncovered screws.
- A piece wobbles exactly when it's short of a proper screw, or is fixed to a piece that is, directly or
  through others. Nothing wobbles in a cabinet that matches its manual.
- Every call that's dealt starts with all the pieces on and exactly one screw over, and the step to
  blame is the first that's wrong. He has at least one wobble to complain of, and each is real.

The notes:
- Every push and count in the notes is still true of the cabinet.
- A move on a piece drops its push, the count of the whole cabinet, and any "solid" or "sways" of a
  piece that's fixed to it, directly or through others. The piece's own count is noted afresh after a
  fit, a screw or a turn on the cabinet, and goes when it's removed or unscrewed. Every other push and
  count stays. This rule is proved, but that the game does nothing else to the notes is only tested.

The caller:
- He refuses to push a piece on the cabinet if he's had a fright, or if he's in plaster and its screws
  are covered. In plaster, he names the cover that a count would. The refusal costs 1 patience, isn't a
  move, and changes no note. That he makes every other push is only tested.
- A caller in a hurry never has more than 20 patience.
- He hears an accusation only from a line whose first word is `blame` or `b`.
- A line that isn't understood changes nothing: not the cabinet, the notes, his patience or the moves.
  Which lines those are is only tested.

Covered joints stay hidden (src/proofs/hidden_joints.stet and src/proofs/call.stet). Take two cabinets, whole
or partly apart, that differ only in covered screws, and the same notes for both:
- He describes each piece and counts its screws in the same words, and the notes on it read the same
  afterwards. If the saucers match too, so do his count of all the screws and his refusals of moves.
- A move after which they still differ only in covered screws keeps and drops the same pushes and counts.
- While both are still to be fixed, a push that's refused in one is refused in the other, in the same
  words, and leaves the same patience and notes.

A push that he does make, or a blame, is meant to tell you about a covered joint. That nothing slips
out in his remark on whether the job is finished, or in a look's note after a move, is only tested.

All of these proofs are about the game's inner workings. It's only tested that a typed line is read as
you meant it, and that the words on the screen are true to the cabinet. Building the cabinet and moving
its parts are proved not to crash, but the rest of the game isn't.

## What's checked as the game runs
- Each manual lists a part only once, and can be built in order.
- There's a fair mistake to deal. The game would stop if there weren't.

## What's only tested
- Those two checks pass. The tests try each part's choices in every box, and find a fair mistake in
  every design of the last five steps. That the earlier steps can't spoil it is reasoned, not proved.
  `sh slow/every_call.sh tmp/main` deals all 100,000 calls that a new game can start with.
- What you read is true. His complaint, answers and refusals, the notes and the closing report are
  compared with the cabinet itself in 300 calls. Most of the answers are from cabinets that he has
  since worked on.
- The pushes and counts in the notes are just those that he told you. In 300 calls, they're compared
  after every line with notes that are kept from his replies.
- Typing `turn` for a piece on the cabinet comes to the same as typing `remove`, `turn` and `fit`, or is
  refused in the words that `remove` gets. Both are tried on every piece that's on, in 300 calls.
- A number deals what it always has. The tests keep checksums of 600 calls and 100 shifts.
- The printed manual reads back as the one that the cabinet was built from.
- Two different mistakes that are both out of sight get the same replies and notes on the screen, until
  a joint is uncovered or a push or a blame tells them apart.
- No run of requests leaves a cabinet that can't be rebuilt.
- The shortest repair works. On a sample of calls, a search of every move finds none shorter.
- Calls can be won in time. A scripted player that reads only the screen, and can guess which shape a
  name suggests, wins calls 0 to 499 and a sample of the rest.
- All three stars can be earned on every call of a shift, with no lucky guess. A second scripted player
  reads only the screen, takes no hint from a name, and neither blames nor moves until it's sure. It
  earns 15 stars in 100 shifts and a sample of the rest. `sh slow/every_shift.sh` has it do so in all
  100,000 shifts that a new game can start with, in about ten minutes. Higher numbers are only sampled.
- Which calls make up a shift, and that the search for the next one ends. In 300 calls, whether each is
  settled is compared with a plain model.
- When he says that he has checked the pieces, he's right.
- The notes give a screw's length just as he told it.
- He acts on a piece only if the line names it, and no other, and each name in full picks out its own
  piece. The tests try every name, whole, shortened, shuffled and paired with another, and each command
  with a list of everyday wordings. He doesn't understand all English.
- The marks listed above are ignored around a word, and a number by itself changes nothing during a
  repair.
- The other rules of patience, the stars, the ranks, and whether the step that you blame is accepted.
