# Notes

## Rules that must always hold
1. No piece passes through another at any point along a slide.
2. The assembly is exactly the disassembly in reverse. It starts from loose pieces, and ends with the object that I drew.
3. If I'm told that my design is locked, no series of straight slides takes it apart, whether or not its positions were counted. A search that was cut short shows nothing by itself.
4. "Locked" always comes with what it means: locked against straight slides of one group at a time, with twisting not searched.
5. Nobody can free a piece or a group in fewer moves than the count that I'm given.
6. A drawing that can't be read, or could be read two ways, is refused, with its line, and is never guessed at.
7. The same drawing and options always get the same report, on any number of cores.
8. Every fit that's counted or shown is made of exactly my pieces, and looks like my drawing from outside.
9. If I'm told that there are no more fits, none was missed or counted twice. With `--merge-mirrors`, a fit and its mirror image are never both counted.
10. No search visits more than twice `--max-positions`, or 100,000 positions if that's more.

## Other rules
README.md explains the words, and gives the rules that aren't here.

### Drawings and moves
- A comment between two rows is reported before any other mistake in the drawing, since it can be the cause of an uneven layer.
- A piece that's drawn in unconnected parts gets a warning, and moves as one rigid piece.
- A piece or group is free once it could slide on forever. That slide counts as a move, so a piece that pulls straight out takes 1. It's given as far as it takes to get wholly past the rest, and is at least one cell.
- Of the two sides of a slide, the one with fewer pieces is said to move, or with as many pieces, the one with less wood.
- A freed group counts as the first thing to come free. If a single piece can come free in as few moves, it's picked. Otherwise the move on which one first does is given only as "in this plan", and may not be the fewest.
- Every count after the first is the fewest from where the split before it left the pieces. The total may not be the fewest.

### Verdicts and limits
- If one cluster is locked, the design is called locked, even if another's search was cut short. A locked or undecided design gets no assembly steps.
- A cluster that's called trapped adds to "Searched" just the sum of the positions that each other piece has alone with the named one.
- A cluster of just three, which has a locked pair and is joined only by being a locked three itself, isn't a knot. It gets its count, however long that takes, or is undecided at the limit.
- `--max-positions` applies separately to a cluster's search, its census and its search by classes. It's tested between batches of work, so a search can go past it as far as rule 10 allows. The search goes first, for 500 positions or more, and then takes turns with the census, so it can reach a limit that the census would have fitted in, as the 15-puzzle's does below 727.
- A search by classes starts only once the search has finished a level with over 100,000 positions reached and the limit not passed, so it's no help under a lower limit. It adds one position to "Searched" for each class beyond that level.
- The report doesn't say whether a short cut's answer was confirmed. A count of up to 100,000 positions is confirmed whatever `--max-positions` is, and so is a larger one with `--verify` if a piece traps the rest or the cluster is a knot.

### Fits
- The drawn fit is judged as I drew it, and each other fit as it would be shown. That only matters near `--max-positions`, where a turn can change how far a search gets.
- A fit that frees a piece and then sticks has no level. It's locked, or undecided.
- A knot's positions aren't counted, and all of its small searches are charged to the fixed amount of work. If that runs out while a fit is being judged, the fit isn't counted, so a fit is undecided only because of `--max-positions`.
- With `--merge-mirrors`, each piece of a reflected fit has the letter of the drawn piece that it can be turned into, so a left-handed piece and its right-handed partner change letters.
- The search for fits starts from the drawn one, so a run that stops early has mostly judged fits that share many pieces' places with it.

### What a faster version may change
- It may print another of several equally short plans, or another "Searched" count for a search that stops early. In a `--fits` run that stops early, it may judge other fits, or another number of them.
