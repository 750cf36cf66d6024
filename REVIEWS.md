# Reviews

## 2027-01-09, at 99af961

### What I tried
- I wrote a separate model of the cabinet that reads only the screen, and played about 215,000 random
  requests against the built game, in 2,000 calls and calls 2 to 4 of 400 shifts. Replies, notes,
  patience and moves all agreed, including turns on the cabinet, twins and refused pushes.
- The named repair earned three stars in all 2,000 calls. In 668, a search of every move found none
  shorter.
- The build from before `turn` changed deals the same 30,000 calls and 1,000 shifts, from across the
  whole range of numbers. The player who never guesses earned 15 stars in 20,000 shifts above 100,000.
- Everyday wordings, bad options, CR LF, a last line with no newline, closed input, a 200 MB line, and
  the game piped into itself. Only the wordings went wrong.

### Bug: "one" is ignored where it changes the request
NOTES.md says that small words are ignored "unless they'd change the request", and README.md says that
a line "does what it says, or isn't understood and is free". Each line below is the first of a new game.

| Game | Input | Right answer | What it did |
|-|-|-|-|
| `--call 4242` | `push the one on the sword` | Only the trough is fixed to the sword, and `push trough` says that it sways. So say that, or don't understand the line. | `Solid as a rock. I told you.` He pushed the sword, and nothing in the reply says so. |
| `--call 4258` | `push the one on the paving slab` | That's Gerald, which is on tight and sways. So say that, or don't understand the line. | `Oh. That's loose right at its own screws.` That's true of the slab, so the player suspects the wrong piece. |
| `--call 4258` | `take one off Gerald` | "One" is his word for a screw, as in "1 posh one". `take the ones off Gerald` and `take a screw off Gerald` get a free hint, and so should this. | `Hnnngh. It's off`. He removed Gerald, for 1 patience and a move. |

### For the owner to decide
- **Should "that" or "other" by itself name a piece?** The help says that one word of a name will do.
  But on `--call 4247`, `remove floppy`, `look paving slab`, `turn that round` turns "the one that bit
  me" and not the slab, and the reply names neither. Now that `turn` works on the cabinet, that spoils
  a good joint, and loses the third star. `push the other one` likewise pushes "the other long plank"
  (`--call 4258`).
- **Should a line that asks for one screw take them all?** On `--call 4258`,
  `unscrew one screw from Gerald` takes out both. He says so, but it's a move.
- **Should `quit` at the fifth call's log give the rank?** It scores that call, as in
  `2 stars from 5 calls.`, but gives no rank, where `hang up` gives both. NOTES.md says that it's meant.
