# One Screw Left Over

You staff a furniture helpline. The caller has built a cabinet, it wobbles, and he has one screw left
over. You have the instructions. He has only his own names for the pieces, and he's sure that he did
everything right. Find the step that he got wrong, and talk him through the shortest repair that you
can before his patience ends.

    stet build
    tmp/main                # a new call
    tmp/main --call 4242    # the same call every time

Call 4242 might go like this:

    push trough
    Clive: It sways, but it's on tight. Something it's fixed to is moving with it.

    look trough
    Clive: The trough? It's like a crate with no lid. It's sliding in and out at
           the front, fixed to the one the cat likes and the sword. The smooth
           side is showing.

## How to play
| Type | To |
|-|-|
| `look PIECE`, `push PIECE`, `count PIECE` | learn what a piece is, whether it wobbles, and what screws it has |
| `look screw`, `count` | learn how long the leftover is, and how many screws he can see |
| `remove PIECE`, `turn PIECE`, `fit PIECE`, `fit PIECE at STEP` | take a piece off, turn it around, and put it on |
| `unscrew PIECE`, `screw PIECE` | work on a piece's screws, and leave it where it is |
| `blame STEP` | tell him where he went wrong |
| `notes`, `manual`, `help`, `hang up`, `next`, `quit` | see his names and what you've learned, and run your desk, for free |

He starts with 30 patience, and each request costs 1. Blaming the right step wins back 3, and blaming
one that he got right costs 3. He made one mistake: he skipped a screw, put a piece on backwards, mixed
up two pieces that look alike, or used a screw that's too short. A wobble spreads from the slack joint
to everything that's fixed to that piece, so follow it down. Then study the manual, since there's
often more than one way in to a hidden joint.

A call earns a star for fixing the cabinet, one for naming the step with no false accusation, and one
for using no more moves than the shortest repair.

## What's proved
These hold for the game's model of the cabinet. Putting them into the caller's words is only tested.
- Every piece and screw in the box is either installed or loose, exactly once.
- No piece comes off while another is fixed to it, and a move that's refused changes nothing.
- No move puts a piece or a screw into a covered joint, or takes one out.
- A piece's screws can be counted exactly when they aren't covered, and a count of the whole cabinet
  finds exactly the uncovered ones.
- A piece wobbles exactly when it's short of a proper screw, or rests on a piece that is, directly or
  through others. Nothing wobbles in a cabinet that matches its manual.

That each manual lists a part only once, and can be built in order, is checked as the manual is made.

## What's only tested
- Every mistake leaves all the pieces on and exactly one screw over, and the wobbles that he reports
  are real.
- What he says when he looks, or counts a piece's screws, doesn't give away a missing screw that's
  covered.
- Moves that should work do, and no run of requests leaves a cabinet that can't be rebuilt.
- The shortest repair works. On a sample of cabinets, a search of every move finds none shorter.
- Calls can be won in time. A scripted player that reads only the manual and the replies, and can guess
  which shape a name suggests, wins calls 0 to 499.
- Commands, patience and stars.
