# One Screw Left Over

This is a game for people who like troubleshooting, played by typing lines in a terminal. You staff a
furniture helpline. The caller has built a cabinet, it wobbles, and he has one screw left over. You have
the instructions. He has only his own names for the pieces, and he's sure that he did everything right.
Find the step that he got wrong, and talk him through the shortest repair that you can before his
patience ends.

Build the game, and then start it in one of three ways.

    stet build
    tmp/main                # a new shift of five calls
    tmp/main --shift 4255   # the same shift every time
    tmp/main --call 4242    # the same call every time, then the next, with no troubles and no end

## A whole call
This is `tmp/main --call 4242`. You type the ten short lines, from `push trough` to `fit boomerang`.

```text
==== Call 4242 ====

SUCKA dresser: assembly instructions

Step  Part          Looks like             Screws     Fixed to  Behind
   1  base frame    square frame           3 x 50 mm  -         15
   2  left side     tall board, blue dot   3 x 50 mm  1         9 or 15
   3  right side    tall board, notch      2 x 50 mm  1         9 or 10
   4  corner brace  bent metal             3 x 15 mm  2         9 or 11
   5  lower shelf   flat board, notch      2 x 30 mm  2, 3      9 or 13
   6  upper shelf   flat board, blue dot   3 x 30 mm  2, 3      9
   7  left runner   metal strip, blue dot  2 x 15 mm  2         11
   8  right runner  metal strip, notch     3 x 15 mm  3         9 or 11
   9  back panel    thin sheet             2 x 15 mm  1, 4      16
  10  top panel     flat board             3 x 30 mm  4, 9      16
  11  drawer        open box               3 x 15 mm  7, 8      -
  12  hinge         metal strip            2 x 15 mm  2         13
  13  door          tall board             4 x 50 mm  12        -
  14  handle        bent metal             3 x 15 mm  11        -
  15  kick board    wooden bar             4 x 50 mm  1         -
  16  cornice       wooden bar             4 x 50 mm  10        -

Screws in the box: 18 x 15 mm, 8 x 30 mm, 20 x 50 mm. There are no spares.
A part can't come off while another is fixed to it, or its screws are hidden.
"Behind" lists what hides its screws. Take off any one of those to reach them.

Clive: Hello? I've built your SUCKA dresser, and you've put an extra screw in
       the box. One of the dark ones. Also the trough wobbles, and the
       boomerang wobbles. And before you ask, I did everything right. I didn't
       even need the instructions. I should tell you that I was an engineer
       for thirty years.

Try "look at the trough", "notes" or "help".
[patience ############################## 30, moves 0]

push trough
Clive: It sways, but it's on tight. Something it's fixed to is moving with it.
[patience #############################. 29, moves 0]

look trough
Clive: The trough? It's like a crate with no lid. It's sliding in and out at
       the front, fixed to the one the cat likes and the sword. The smooth
       side is showing.
[patience ############################.. 28, moves 0]

push cat
Clive: It's loose right at its own screws, but only when I touch it.
[patience ###########################... 27, moves 0]

look cat
Clive: The one the cat likes? It's a long, straight bit of metal, with a blue
       dot. It's running front to back, inside on the left, fixed to the
       surfboard. The writing on it is the right way up.
[patience ##########################.... 26, moves 0]

blame 7
Clive: Read it out? ...Ah. That may be when the phone rang. Go on, I'm
       listening.
[patience #############################. 29, moves 0]

remove boomerang
Clive: Mind the lamp... It's off, and 3 dark ones came out of it.
[patience ############################.. 28, moves 1]

remove trough
Clive: Hnnngh. It's off, and 3 dark ones came out of it.
[patience ###########################... 27, moves 2]

screw cat
Clive: Righty tighty... It's got 2 dark ones in it.
[patience ##########################.... 26, moves 3]

fit trough
Clive: Ow. It's on. It's got 3 dark ones in it.
[patience #########################..... 25, moves 4]

fit boomerang
Clive: On it goes. It's got 3 dark ones in it.
Clive: Hold on. The saucer's empty, and nothing wobbles! It must have just
       needed to settle.
[patience ########################...... 24, moves 5]

==== Call 4242 is over ====
At step 7, he left a screw out of the left runner ("the one the cat likes").

  [*] Fixed the cabinet
  [*] Named the step, with no false accusation
  [*] Found the shortest repair

3 stars from 1 call. Type "next" for another call, or "quit".
```

The trough only sways, so the fault is in something that it's fixed to. The one the cat likes is loose,
and his description matches the left runner, at step 7. The manual says that its screws are behind the
drawer, which is his trough. The handle, his boomerang, is fixed to the drawer, so it comes off first.

## How to play
He made one mistake: he skipped a screw, put a piece on backwards, mixed up two pieces that look alike,
or used a screw that's too short. The leftover is always the size that the wrong step takes. A wobble
spreads from the slack joint to everything that's fixed to that piece, so follow it down. Then study the
manual, since there's often more than one way in to a hidden joint.

| Type | To |
|-|-|
| `look PIECE`, `push PIECE`, `count PIECE` | learn what a piece is, whether it wobbles, and what screws it has |
| `look screw`, `count` | learn how long the leftover is, and how many screws he can see |
| `remove PIECE`, `turn PIECE`, `fit PIECE`, `fit PIECE at STEP` | take a piece off, turn it around on the carpet, and put it on |
| `turn PIECE`, while it's on the cabinet | take it off, turn it around and fit it back, all in one move |
| `unscrew PIECE`, `screw PIECE` | work on a piece's screws, and leave it where it is |
| `blame STEP` | tell him where he went wrong |
| `notes`, `manual`, `help`, `hang up`, `next`, `quit` | see his names and what you've learned, and run your desk, for free |

Name a piece as he does. You may leave words out if the rest fit just one name, but keep them in order,
with nothing between them: `push bent`, `look at the dropped one`. "That", "the other one", "the back"
and "the one on the sword" name nothing. A line that isn't understood gets a hint, and is free. Other
small words, such as "on", "off" and "please", are dropped, so a line is taken to be about the one piece
that it names.

These marks are ignored around a word: `. , ! ? ; : … ( ) [ ]`, backticks, and straight or curly quotes,
single or double. A number keeps its sign.

He usually starts with 30 patience, and each request costs 1. Blaming the right step wins back 3, and
blaming one that he got right costs 3. The meter under each reply shows how much is left out of 30, and
his mood goes by the meter.

The notes keep what he has told you from looks, pushes and counts. A push or a count stays there until
he makes a move that could change it. A screw's length stays for the whole call.

A call earns a star for fixing the cabinet, one for naming the step with no false accusation, and one
for using no more moves than the shortest repair. That repair turns a backwards piece in one move,
while it's on the cabinet.

## A shift
A shift is five calls. Each is the call that `--call` gives for its number, but every caller after the
first has his own troubles, so they get harder.

| Call | Troubles | Which call it is |
|-|-|-|
| 1 | none | the one with the shift's number |
| 2 | hurry | the next whose shortest repair is 7 moves or fewer, counting a `turn` as three |
| 3 | plaster | the next that's settled |
| 4 | fright | the next that's settled |
| 5 | hurry, fright, checked | the next that's settled, in which he skipped a screw or used one too short |

- **Hurry:** he starts with 20 patience, and never has more.
- **Plaster:** he can only push a piece while he can see its screws.
- **Fright:** he won't push any piece that's on the cabinet.
- **Checked:** every piece is in its place and the right way round. That's only a clue.

A call is *settled* if only one mistake fits his complaint and all the looks, pushes and counts that
he'd answer before the first move. When he won't push, the leftover's length and his counts are what
you have to go on.

A lost call doesn't end the shift. After the fifth, your stars earn a rank: Employee of the month for
15, Senior adviser for 11 to 14, Kept on for 6 to 10, and Moved to the warehouse below that.

## What's proved
Stet's prover shows that these rules hold for every cabinet and every call. They're about the game's
inner workings. It's only tested that your line is read as you meant it, and that the words on the
screen are true to the cabinet.

- **Nothing gets lost.** Every piece and screw is either installed or loose, exactly once.
- **The cabinet comes apart properly.** No piece comes off while another is fixed to it, and nothing
  goes into or out of a covered joint. A move that's possible works, and changes no other joint. Any
  other leaves the cabinet alone, and is refused for a true reason. Turning a piece on the cabinet
  leaves the cabinet and the notes as removing, turning and fitting it would.
- **The symptoms are real.** A piece wobbles exactly when it's short of a proper screw, or is fixed to
  one that is, directly or through others. He can count exactly the screws that aren't covered.
- **Every call has a real fault.** It starts with all the pieces on, one screw over and a real wobble to
  complain of. The step to blame is the first that's wrong.
- **Covered screws stay hidden.** They make no difference to how he describes a piece or counts its
  screws, or to the notes that you get from that. They don't decide whether he refuses a push during a
  repair, or, while they stay covered, which pushes and counts a move drops from the notes. A refused
  move or a count of the whole cabinet tells you no more about them than the saucer does.
- **The notes stay true.** Every push and count in them is still true of the cabinet.
- **His troubles hold.** In a hurry, he never has more than 20 patience. He refuses each push that
  plaster or a fright rules out, which costs 1 patience, isn't a move and changes no note.
- **He hears an accusation only if you say so,** in a line whose first word is `blame` or `b`.
- **A line that the game doesn't understand changes nothing.** Which lines those are is only tested.

Building the cabinet and moving its parts are proved not to crash, but the rest of the game isn't.

## What's only tested
`stet test --scripts` runs the tests, which try these rules on samples of up to a few hundred calls.

- **You can win.** One scripted player, which reads only the screen, wins its calls in time. Another,
  which never guesses, earns all 15 stars in its shifts.
- **The shortest repair is right.** It works, and a search of every move finds none shorter. No run of
  requests leaves a cabinet that can't be rebuilt.
- **What you read is true.** The manual, his words and the closing report match the cabinet. The notes
  have just what he told you, and he makes every push that his troubles allow.
- **Nothing else gives a covered joint away.** Two different mistakes that are out of sight get the same
  replies and notes, until a joint is uncovered or a push or a blame tells them apart.
- **Your lines are read properly.** He acts on a piece only if you name it, and no other. The tests try
  every name and a list of everyday wordings, but he doesn't understand all English.
- **A number deals what it always has,** and a shift's calls are those that the table above describes.
- **Patience, blame, stars and ranks follow the rules on this page,** and the example runs as shown.
- **A call can always be dealt.** As it deals, the game checks that the manual can be built in order and
  that there's a fair mistake to make. It would stop if either check failed.

Two slower scripts go through all 100,000 numbers that a new game can start with. Higher numbers are
only sampled.

    sh slow/every_call.sh tmp/main   # deals every call
    sh slow/every_shift.sh           # earns 15 stars in every shift, in about ten minutes

NOTES.md has the rules that must always hold, and the finer points of play.
