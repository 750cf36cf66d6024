# Notes

## Open questions
- Should `push the one on the door` cost patience? A manual's name costs 1, but a request isn't
  understood if "one" comes before the name. The game goes by the second rule, so that line is free,
  and so is `push the one on the right`. `push the right one` costs 1.

## Rules that must always hold
1. Nothing gets lost or doubled: every piece and screw in the box is either installed or loose,
   exactly once.
2. No piece comes off while another still holds it in place.
3. The caller can't see a covered joint, and can't work on one.
4. The symptoms are honest. A piece wobbles only if it, or something that it's fixed to, is short
   of a proper screw, and then it always does.
5. Every call starts with every piece on and exactly one screw left over.
6. Every call can be won by reasoning, before the caller's patience ends.
7. When the game names the shortest repair, it works, and there's no shorter one.
8. Every push and count in the notes is something that he said, and is still true of the cabinet.
9. The notes give away nothing about a covered joint that he hasn't said, even by what they keep or
   drop.
10. The player never accuses him without saying so.
11. On every call of a shift, all three stars can be earned by reasoning, with no lucky guess, before
    his patience ends.
12. A refused push tells the player nothing about a covered joint.
13. Turning a piece on the cabinet leaves the cabinet and the notes just as `remove`, `turn` and `fit`
    would.
14. Every call number and shift number deals the cabinets, mistakes, names and callers that it always
    has, since players pass them on.
15. He acts on a piece only if the line names that piece, and no other.
16. A line that isn't understood changes nothing: not the cabinet, the notes, his patience or the
    moves.
17. Each of his names, typed in full, picks out its own piece, with every command that takes one.

## Other rules that a player would notice
- The leftover is never a harmless spare. Every caller made exactly one mistake.
- A piece is held by every piece that's fixed to it, and by its own screws while they're covered.
- A piece that's unscrewed and left where it is still holds and covers others.
- A call's shortest repair takes 3 to 10 moves. The mistake is never in a piece that has nothing
  covering it and nothing fixed to it.
- The shortest repair turns a backwards piece on the cabinet, in one move (rule 7). So a player who
  uses `remove`, `turn` and `fit` for it misses that star.
- In choosing what to deal, that turn counts as three moves (rule 14). That goes for the limit of 10,
  and for the limit of 7 on a shift's second call.
- He turns a piece on the cabinet whether or not it's backwards, and whatever his troubles. It goes
  back in the place that it was in, even if that's its twin's. If he can't take it off, he refuses in
  the words that `remove` would get.
- After turning a piece on the cabinet, he says "Off, round and back on.", which side is showing and
  what it has in it, in one paragraph. Any remark on the job or his mood follows, as after a `fit`.
- He can look at and push any piece, even inside the cabinet. Only screws and their holes are hidden.
- A box may lack one size of screw, and then he has no name for it.
- A request that he refuses costs patience, but isn't a move.
- A manual's name for a part costs 1 patience, even if this cabinet lacks that part. Given some of it,
  in any order, as in `push right`, he quotes a whole name.
- Small words such as "the" and "back" are dropped, but not where they'd change the verb or make the
  line about screws. So "put PIECE down", "remove the screws from PIECE" and "unscrew the short screw"
  aren't understood.
- Words pick out one of his names only if they come in that name's order, no more often than it has
  them, and with no other word between them, even a small one. Some may be left out.
- If two of his names have all the words that aren't small, the line isn't understood, unless those
  words are the whole of one name. So "long plank" isn't the other long plank if he has both.
- A line isn't understood if the words that pick out its piece begin with "that", or are only "other".
  So "that bit me" isn't a name, but "the one that bit" is.
- A request about a piece isn't understood if "one" comes before the name and isn't part of it, as in
  "the one on the sword" or "take one off Gerald". After the name, "one" is a small word.
- A request that says "the back" isn't understood, unless the next word is "panel". Without "the"
  before it, "back" is a small word.
- `unscrew` takes out all of a piece's screws, even when asked for "a screw".
- `hang up` and `quit` can't be undone, so no other word but "please" may follow them.
- A mark is only ignored at the start or end of a word, or by itself. Only a line with one `?` and
  nothing else means `help`.
- Until the cabinet is fixed or the call is over, any whole number by itself is free, and only gets a
  hint to say "blame STEP". At the call log, it names the step.
- The step to blame is the first that went wrong. Blaming a later one that it spoiled costs 1
  patience, and isn't a false accusation. Blaming the right step again costs 1 too. Patience never
  rises above what he started with.
- A repair that's finished with his last patience counts.
- If the cabinet is fixed before the step is named, the player gets one try at it for the call log.
- After `--call`, `next` takes the call with the next number, and 0 follows 4294967295. In a shift, it
  counts on in the same way to the first call that suits the next row.
- Quitting during a repair leaves that call unscored, and the end of input ends the game without a
  tally. Neither earns a rank, even at the fifth call's log. Nothing is saved.
- A call of a shift has the cabinet, mistake, names, caller and greeting that `--call` gives it. He
  announces each trouble after the greeting, in a paragraph of its own.
- The mistakes that could make a call unsettled are all those that would leave his size of screw over
  and make each piece that he complains of wobble, even ones that the game would never deal. Each
  wrong length of screw is a separate mistake.
- In a hurry, the meter and his moods keep their scale of 30.
- In plaster, he names the cover that `count` would. Whatever his troubles, he'll push a piece that's
  on the carpet.
- A move *on* a piece is a `remove`, `turn`, `fit`, `unscrew` or `screw` of it that he carries out. A
  request that he refuses changes no note.
- A move on a piece drops its push from the notes. It also drops "solid" or "sways with something
  else" from every piece that's fixed to it, directly or through others. Every other push stays, and
  only a new push puts one back.
- What he says a piece on the cabinet has in it, after `count PIECE`, `fit`, `screw` or `turn`, is its
  last note, as in `counted 1 dark, 1 empty hole`. That replaces any earlier count, stays when the joint
  is covered again, and goes when the piece is removed or unscrewed. Counting a piece that's covered, or
  on the carpet, changes no note.
- The latest `count` of the whole cabinet ends the notes, until any move. It gives every size in the
  box for the cabinet, and only those that are there for the saucer. It wraps if it's too long for the
  screen.
- Once he has told a screw's length, the notes give it after his name for that screw, as `fingernail`,
  `paperclip` or `thumb`, for the rest of the call. That line wraps too.
