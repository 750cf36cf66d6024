# Reviews

The bugs in both reviews of 2027-01-09 are fixed, and the owner has settled their questions. NOTES.md
has the rules.

## 2027-01-09, at 99af961

### What I tried
- I wrote a separate model of the cabinet that reads only the screen, and played about 215,000 random
  requests against the built game, in 2,000 calls and calls 2 to 4 of 400 shifts. Replies, notes,
  patience and moves all agreed, including turns on the cabinet, twins and refused pushes.
- The named repair earned three stars in all 2,000 calls. In 668, a search of every move found none
  shorter.
- The build from before `turn` changed deals the same 30,000 calls and 1,000 shifts, from across the
  whole range of numbers. The player who never guesses earned 15 stars in 20,000 shifts above 100,000.
- Everyday wordings, bad options, CR LF, a last line with no newline, closed input, a 200 MB line, and
  the game piped into itself. Only the wordings went wrong.

### Bug: "one" is ignored where it changes the request
NOTES.md says that small words are ignored "unless they'd change the request", and README.md says that
a line "does what it says, or isn't understood and is free". Each line below is the first of a new game.

| Game | Input | Right answer | What it did |
|-|-|-|-|
| `--call 4242` | `push the one on the sword` | Only the trough is fixed to the sword, and `push trough` says that it sways. So say that, or don't understand the line. | `Solid as a rock. I told you.` He pushed the sword, and nothing in the reply says so. |
| `--call 4258` | `push the one on the paving slab` | That's Gerald, which is on tight and sways. So say that, or don't understand the line. | `Oh. That's loose right at its own screws.` That's true of the slab, so the player suspects the wrong piece. |
| `--call 4258` | `take one off Gerald` | "One" is his word for a screw, as in "1 posh one". `take the ones off Gerald` and `take a screw off Gerald` get a free hint, and so should this. | `Hnnngh. It's off`. He removed Gerald, for 1 patience and a move. |

### For the owner to decide
- **Should "that" or "other" by itself name a piece?** The help says that one word of a name will do.
  But on `--call 4247`, `remove floppy`, `look paving slab`, `turn that round` turns "the one that bit
  me" and not the slab, and the reply names neither. Now that `turn` works on the cabinet, that spoils
  a good joint, and loses the third star. `push the other one` likewise pushes "the other long plank"
  (`--call 4258`).
- **Should a line that asks for one screw take them all?** On `--call 4258`,
  `unscrew one screw from Gerald` takes out both. He says so, but it's a move.
- **Should `quit` at the fifth call's log give the rank?** It scores that call, as in
  `2 stars from 5 calls.`, but gives no rank, where `hang up` gives both. NOTES.md says that it's meant.

## 2027-01-09, a second review, at c115ad3

### What I tried
- Whole shifts, to the rank. I wrote a separate model that reads only the screen, and had it pick the
  five calls of 1,003 shifts by README.md's table, out of about 11,700 calls. The game dealt the same.
- I played those shifts with false, late and repeated blames, wasted moves, repairs on his last
  patience, lost calls, each way out of the call log but `quit`, and a second `hang up`. Every star and
  rank was right, and every total from 0 to 15 came up.
- Two gaps that README.md names. The player who never guesses earned 15 stars in 200,000 shifts above
  100,000, spread over the whole range. One game dealt 300,000 calls in a row, on past 4294967295, and
  never lacked a fair mistake. Each repair had 3 to 10 moves, and no line was over 78 columns.
- A real terminal, with Ctrl-D, Ctrl-C, an arrow key and pasted lines. Nothing went wrong.
- Lines that name two pieces, the manual's words, and other punctuation. All three bugs are here. None
  is serious. The last review's bug, with "one", is still open.

### Bug 1: "the back" is ignored where it means the back panel
NOTES.md gives "back" as a word that's ignored "unless they'd change the request". But every cabinet has
a back panel. Each line below should not be understood, as `unscrew the back panel from the raft` isn't,
or else get "Don't get technical with me", as `count the screws in the back panel` does.

| Game | Input | What it asks for | What it did |
|-|-|-|-|
| `--call 4244` | `remove wand`, `unscrew the back from the raft` | Unscrew the back panel, which is fixed to the raft. | `Done. That's 2 greasy ones back in the saucer.` He unscrewed the raft, a sound joint, for a move. The reply names neither piece. |
| `--call 4246` | `take the back off the elbow` | Remove the back panel ("the sail"), which is free to come. | `It won't come. The sail is holding it in place.` He tried the elbow. |
| `--call 4246` | `remove sail`, `put the back on the elbow` | Fit the back panel, which is on the carpet. | `It's on the cabinet. I'd have to take it off first.` |
| `--call 4246` | `look at the screws in the back` | The back panel's screws, which are greasy and 15 mm. | `The pointy ones? They're about as long as my whole thumb.` That's the leftover. |

### Bug 2: a line that names both long planks is taken to be about the wrong one
On `--call 4261`, the door is "the long plank", and its hinge is on "the other long plank".
- **Input:** `take the long plank off the other long plank`.
- **Right answer:** the door comes off, as it does for `remove the long plank`. Or the line isn't
  understood and is free, as README.md says.
- **What it did:** `It won't come. The paving slab is holding it in place.`, for 1 patience. That's true
  of the other long plank, but nothing is holding the door. `--call 4315` does likewise.

### Bug 3: only some punctuation is ignored
README.md says "Punctuation around a word is ignored". This one costs no patience.
- **Input:** on `--call 4258`, `push Gerald;`, `push (Gerald)`, `push “Gerald”` or `push: Gerald`.
- **Right answer:** he pushes Gerald, as he does for `push Gerald.`
- **What it did:** the last gets `That isn't a command.` The others get `His names are: Gerald, ...`, as
  if Gerald weren't one of them.

### For the owner to decide
- **Should a word cost patience when it isn't the name of a part in this manual?** On `--call 4258`,
  which has no door, `look door` gets `The "door"? Don't get technical with me.` and costs 1. So do
  `push the right one` and `push back rail`, where he quotes "right side" and "front rail", which the
  player never said. Any other name that he doesn't know is free.
