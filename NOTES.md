# Notes

## Open questions
- **What's printed for a cluster of just three, which has a locked pair and is joined only by being a locked three itself?** Only a search of the whole cluster can show that, so it gets that search's count, however long it takes, or is undecided at the limit.

## Rules that must always hold
1. No piece passes through another at any point along a slide.
2. The assembly is exactly the disassembly in reverse. It starts from loose pieces, and ends with the object that I drew.
3. If I'm told that my design is locked, no series of straight slides takes it apart, whether or not its positions were counted. A search that was cut short shows nothing by itself.
4. "Locked" always comes with what it means: locked against straight slides of one group at a time, with twisting not searched.
5. Nobody can free a piece or a group in fewer moves than the count that I'm given.
6. A drawing that can't be read, or could be read two ways, is refused, with its line, and is never guessed at.
7. The same drawing and options always get the same report, on any number of cores.
8. Every fit that's counted or shown is made of exactly my pieces, and looks like my drawing from outside.
9. If I'm told that there are no more fits, none was missed or counted twice.
10. With `--merge-mirrors`, a fit and its mirror image are never both counted.
11. No search visits more than twice `--max-positions`, or 100,000 positions if that's more.

## Other rules
- A comment between two rows is reported before any other mistake in the drawing, since it can be the cause of an uneven layer.
- A group is any set of pieces, whether or not they touch.
- A freed group counts as the first thing to come free. If a single piece can come free in as few moves, it's picked. Otherwise the move on which one first does is given only as "in this plan", and may not be the fewest.
- The move that frees something is counted, so a piece that pulls straight out takes 1 move.
- A piece that's drawn in unconnected parts gets a warning, and moves as one rigid piece.
- A group is free once it could slide on forever. Its last slide is given as far as it takes to get wholly past the rest, and is at least one cell.
- Of the two sides of a slide, the one with fewer pieces is said to move, or with as many pieces, the one with less wood.
- After a split, each side is worked on away from the other. Gravity, friction and room for fingers are ignored.
- Every count after the first is the fewest from where the split before it left the pieces. The total may not be the fewest.
- If one cluster is locked, the design is called locked, even if another's search was cut short. A locked or undecided design gets no assembly steps.
- `--max-positions` is tested between batches of work, so a search can go past it, as far as rule 11 allows. There's no limit without it.
- `--verify` keeps to `--max-positions`. If confirming a count of moves would go past the limit, the design is undecided. If confirming a count of positions would, and no piece traps the rest and it isn't a knot, that cluster is undecided. A count of up to 100,000 positions is confirmed whatever the limit.
- The search and the census of a cluster may each visit as many positions as the limit. They take turns, and the search goes first, for 500 positions or more. So it can reach a limit that the census would have fitted in, as the 15-puzzle's does below 727.
- A search by classes may visit that many too. It starts only once the search has finished a level with over 100,000 positions reached and the limit not passed, so it's no help under a lower limit. It adds one position to "Searched" for each class beyond that level.
- A faster version may change which of several equally short plans is printed, and the "Searched" count of a search that stops early.
- A short cut's answer about more than 100,000 positions needn't be confirmed without `--verify`. The report doesn't say whether it was.
- "Searched N positions" counts every position that a search found to be reachable, including those that were counted and not visited. A cluster that's called trapped adds just the sum of the positions that each other piece has alone with the named one.
- With `--fits`, the drawn fit is judged as I drew it, and each other fit as it would be shown. That only matters near `--max-positions`, where a turn can change how far a search gets.
- With `--fits`, a knot isn't counted, and all of its small searches are charged for.
- The drawn fit is judged in full, outside the fixed amount of work. So a design that's too large for a plain run is too large for `--fits`, unless `--max-positions` is given.
- `--merge-mirrors` never shows a reflection that my pieces can't make. If I have more pieces of one hand than of the other in some shape, the fit that's shown is the same as without the option.
- In a reflected fit, each piece has the letter of the drawn piece that it can be turned into, so a left-handed piece and its right-handed partner change letters.
- `--merge-mirrors` always prints "Mirror images are counted as one.", even if no fit's mirror image is a fit.
- A fit that frees a piece and then sticks has no level. It's locked, or undecided.
- `--max-fits` takes the place of the fixed amount of work, so it searches for as long as it takes to find one fit more, or to rule that out.
- If the work runs out while a fit is being judged, that fit isn't counted. So a fit is undecided only because of `--max-positions`.
- The search for fits starts from the drawn one, so a run that stops early has mostly judged fits that share many pieces' places with it. A faster version may change which those are, and how many the work covers.
