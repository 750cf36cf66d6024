# Notes

## Open questions about the spec
- Can the leftover screw be a harmless spare? Here it never is: every caller made exactly one
  mistake, since the game is about finding it.
- What does "holds it in place" cover? Here a piece is held by every piece that's fixed to it, and
  by its own screws for as long as they're covered. A piece that has been unscrewed and left where it
  is still holds others, and still covers them.
- Should a number by itself accuse him? Here it means `blame` all through a call, though `help` doesn't
  say so, and so a stray one can cost 3 patience and a star. It could count only at the call log.
- Should the notes keep more? Here they hold only looks and pushes, and any move wipes every push, so
  the slack joint is forgotten as the repair starts. They could keep counts, and pushes that still hold.

## Rules that must always hold
1. Nothing gets lost or doubled: every piece and screw in the box is either installed or loose,
   exactly once.
2. No piece comes off while another still holds it in place.
3. The caller can't see a covered joint, and can't work on one.
4. The symptoms are honest. A piece wobbles only if it, or something that it's fixed to, is short
   of a proper screw, and then it always does.
5. Every call starts with every piece on and exactly one screw left over.
6. Every call can be won by reasoning, before the caller's patience ends.
7. When the game names the shortest repair, it works, and there's no shorter one.

## Other rules that a player would notice
- A call's shortest repair takes 3 to 10 moves. The mistake is never in a piece that has nothing
  covering it and nothing fixed to it.
- He can look at and push any piece, even inside the cabinet. Only screws and their holes are hidden.
- A box may lack one size of screw, and then he has no name for it.
- A request that he refuses costs patience, but isn't a move. So does using the manual's name for a
  part. A line that the game can't understand is free.
- Small words such as "the" and "back" are ignored, unless they'd change the request. So "put PIECE
  down", "remove the screws from PIECE" and "unscrew the short screw" aren't understood.
- `hang up` and `quit` can't be undone, so no other word but "please" may follow them.
- The step to blame is the first that went wrong. Blaming a later one that it spoiled costs 1
  patience, and isn't a false accusation. Blaming the right step again costs 1 too. Patience never
  rises above 30.
- A repair that's finished with his last patience counts.
- If the cabinet is fixed before the step is named, the player gets one try at it for the call log.
- `next` takes the call with the next number. Quitting during a repair leaves that call unscored, and
  the end of input ends the game without a tally. Nothing is saved.
