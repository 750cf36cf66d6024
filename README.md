# One Screw Left Over

You staff a furniture helpline. The caller has built a cabinet, it wobbles, and he has one screw left
over. You have the instructions. He has only his own names for the pieces, and he's sure that he did
everything right. Find the step that he got wrong, and talk him through the shortest repair that you
can before his patience ends.

    stet build
    tmp/main                # a new call
    tmp/main --call 4242    # the same call every time

Call 4242 might go like this:

    push trough
    Clive: It sways, but it's on tight. Something it's fixed to is moving with it.

    look trough
    Clive: The trough? It's like a crate with no lid. It's sliding in and out at
           the front, fixed to the one the cat likes and the sword. The smooth
           side is showing.

## How to play
| Type | To |
|-|-|
| `look PIECE`, `push PIECE`, `count PIECE` | learn what a piece is, whether it wobbles, and what screws it has |
| `look screw`, `count` | learn how long the leftover is, and how many screws he can see |
| `remove PIECE`, `turn PIECE`, `fit PIECE`, `fit PIECE at STEP` | take a piece off, turn it around, and put it on |
| `unscrew PIECE`, `screw PIECE` | work on a piece's screws, and leave it where it is |
| `blame STEP` | tell him where he went wrong |
| `notes`, `manual`, `help`, `hang up`, `next`, `quit` | see his names and what you've learned, and run your desk, for free |

He starts with 30 patience, and each request costs 1. Blaming the right step wins back 3, and blaming
one that he got right costs 3. He made one mistake: he skipped a screw, put a piece on backwards, mixed
up two pieces that look alike, or used a screw that's too short. A wobble spreads from the slack joint
to everything that's fixed to that piece, so follow it down. Then study the manual, since there's
often more than one way in to a hidden joint.

A call earns a star for fixing the cabinet, one for naming the step with no false accusation, and one
for using no more moves than the shortest repair.

## What's proved
Of the game's model of the cabinet:
- Every piece and screw in the box is either installed or loose, exactly once, and no piece has more
  screws than holes that line up.
- No piece comes off while another is fixed to it, and nothing goes into or out of a covered joint.
- A move works exactly when it should, does what was asked, and changes no other joint. A move that's
  refused changes nothing, and the reason is true: the piece that it names really holds or covers.
- A piece's screws, empty holes and blind holes can be counted exactly when they aren't covered, and a
  count of the whole cabinet finds exactly the uncovered screws.
- A piece wobbles exactly when it's short of a proper screw, or rests on a piece that is, directly or
  through others. Nothing wobbles in a cabinet that matches its manual.
- Every call that's dealt starts with all the pieces on and exactly one screw over, and the step to
  blame is the first that's wrong. He has at least one wobble to complain of, and each is real.

Of his words (src/hidden_joints.stet):
- If two cabinets differ only in covered screws, he describes each piece and counts its screws in the
  same words, and the notes on each piece read the same. If their saucers match too, so do his count
  of all the screws and his refusals. That holds whether they're whole or partly apart.

These proofs don't show that his words are true, and don't follow a typed line to the model or a reply
to the screen. They leave out his remark on whether the job is finished, and how the notes are updated
after a push or a move. A push or a blame is meant to tell you about a covered joint. Making a move and
building the caller's cabinet are proved not to crash, but the game as a whole isn't.

## What's checked as the game runs
- Each manual lists a part only once, and can be built in order.
- There's a fair mistake to deal. The game would stop if there weren't.

## What's only tested
- Those two checks pass. The tests try each part's choices in every box, and find a fair mistake in
  every design of the last five steps. That the earlier steps can't spoil it is reasoned, not proved.
  `sh slow/every_call.sh tmp/main` deals all 100,000 calls that a new game can start with.
- What you read is true. His complaint, answers and refusals, the notes and the closing report are
  compared with the cabinet itself in 300 calls. Most of the answers are from cabinets that he has
  since worked on.
- The printed manual reads back as the one that the cabinet was built from.
- Two different mistakes that are both out of sight get the same replies and notes on the screen, until
  a joint is uncovered or a push or a blame tells them apart.
- No run of requests leaves a cabinet that can't be rebuilt.
- The shortest repair works. On a sample of calls, a search of every move finds none shorter.
- Calls can be won in time. A scripted player that reads only the screen, and can guess which shape a
  name suggests, wins calls 0 to 499 and a sample of the rest.
- A line in everyday words does what it says, or isn't understood and is free. The tests try each
  command with a list of such wordings, so others may still be misread.
- Patience, stars, and whether the step that you blame is accepted.
