# Notes

## Rules that must always hold
1. Nothing gets lost or doubled: every piece and screw in the box is either installed or loose,
   exactly once.
2. No piece comes off while another still holds it in place.
3. A covered joint stays hidden. The caller can't see it or work on it, and a refused push tells the
   player nothing about it. The notes give away nothing about it that he hasn't said, even by what they
   keep or drop.
4. The symptoms are honest. A piece wobbles only if it, or something that it's fixed to, is short
   of a proper screw, and then it always does.
5. Every call starts with every piece on and exactly one screw left over, which is never a spare.
6. Every call can be won by reasoning, before the caller's patience ends. On a call of a shift, so can
   all three stars, with no lucky guess.
7. When the game names the shortest repair, it works, and there's no shorter one.
8. Every push and count in the notes is something that he said, and is still true of the cabinet.
9. Turning a piece on the cabinet leaves the cabinet and the notes just as `remove`, `turn` and `fit`
   would.
10. Every call number and shift number deals the cabinets, mistakes, names and callers that it always
    has, since players pass them on.
11. The player never accuses him without saying so.
12. He acts on a piece only if the line names that piece, and no other. Each of his names, typed in
    full, picks out its own piece, with every command that takes one.
13. A line that isn't understood changes nothing: not the cabinet, the notes, his patience or the
    moves.

## Other rules that a player would notice
### The cabinet
- A piece is held by every piece that's fixed to it, and by its own screws while they're covered. One
  that's unscrewed and left where it is still holds and covers others.
- Only screws and their holes are hidden, so he can look at and push a piece that's inside the cabinet.
- He turns a piece on the cabinet whether or not it's backwards, and it goes back in the place that it
  was in, even if that's its twin's. He says "Off, round and back on.", which side is showing and what
  it has in it, in one paragraph, before any remark on the job or his mood. If he can't take it off, he
  refuses in the words that `remove` would get.
- A request that he refuses costs patience, but isn't a move, and changes no note.

### Dealing a call
- A call's shortest repair takes 3 to 10 moves, and a turn on the cabinet counts as three toward that
  limit. The mistake is never in a piece that has nothing covering it and nothing fixed to it.
- A box may lack one size of screw, and then he has no name for it.
- The mistakes that could make a call unsettled are all those that would leave his size of screw over
  and make each piece that he complains of wobble, even ones that the game would never deal. Each
  wrong length of screw is a separate mistake.
- He announces each trouble after the greeting, in a paragraph of its own. In plaster, he names the
  cover that `count` would. No trouble stops him making a move, or pushing a piece on the carpet.
- After `--call`, `next` takes the call with the next number, and 0 follows 4294967295. In a shift, it
  counts on in the same way to the first call that suits the next row.

### Reading a line
- A mark is only ignored at the start or end of a word, or by itself. Only a line with one `?` and
  nothing else means `help`.
- Small words aren't dropped where they'd change the verb or make the line about screws. So "put PIECE
  down", "remove the screws from PIECE" and "unscrew the short screw" aren't understood. `hang up` and
  `quit` can't be undone, so no other word but "please" may follow them.
- A request that says "the back" isn't understood, unless the next word is "panel". Without "the"
  before it, "back" is a small word.
- Not even a small word may come between the words of one of his names, and none of them may come more
  often than the name has it. If two names have all the words that aren't small, the line isn't
  understood, unless those words are the whole of one. So "long plank" isn't the other long plank if he
  has both.
- A line isn't understood if the words that pick out its piece begin with "that", or are only "other".
  So "that bit me" isn't a name, but "the one that bit" is.
- A manual's name for a part costs 1 patience, even if this cabinet lacks that part. Given some of it,
  in any order, as in `push right`, he quotes a whole name.
- A request isn't understood if "one" comes before a name, his or the manual's, and isn't part of it.
  So "take one off Gerald" and "push the one on the door" are free. After the name, "one" is a small
  word, so "push the right one" costs 1.
- `unscrew` takes out all of a piece's screws, even when asked for "a screw".
- Until the cabinet is fixed or the call is over, any whole number by itself is free, and only gets a
  hint to say "blame STEP". At the call log, it names the step.

### Blame and the end of a call
- The step to blame is the first that went wrong. Blaming a later one that it spoiled costs 1
  patience, and isn't a false accusation. Blaming the right step again costs 1 too. Patience never
  rises above what he started with.
- A repair that's finished with his last patience counts.
- If the cabinet is fixed before the step is named, the player gets one try at it for the call log.
- Quitting during a repair leaves that call unscored, and the end of input ends the game without a
  tally. Neither earns a rank, even at the fifth call's log. Nothing is saved.

### The notes
- A `remove`, `turn`, `fit`, `unscrew` or `screw` that he carries out drops that piece's push. It also
  drops "solid" or "sways with something else" from every piece that's fixed to it, directly or through
  others. Every other push stays, and only a new push puts one back.
- What he says a piece on the cabinet has in it, after `count PIECE`, `fit`, `screw` or `turn`, is its
  last note, as in `counted 1 dark, 1 empty hole`. That replaces any earlier count, stays when the joint
  is covered again, and goes when the piece is removed or unscrewed. Counting a piece that's covered, or
  on the carpet, changes no note.
- The latest `count` of the whole cabinet ends the notes, until any move. It gives every size in the
  box for the cabinet, and only those that are there for the saucer.
- Once he has told a screw's length, the notes give it after his name for that screw, as `fingernail`,
  `paperclip` or `thumb`. That line and the whole count wrap if they're too long for the screen.
