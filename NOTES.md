# Notes

## Open questions
- SPEC.md fixes a cluster's name whatever the budget, but not its connecting links. Where links form
  a loop, another budget may choose others. Should the choice be the same at every budget too? That
  would mean sorting every link in both directions.
- SPEC.md doesn't say what an entry number looks like. Here it's a whole number that fits in 64 bits.
  Do any of the members' trees use letters?

## Rules that must always hold
1. Two entries share a cluster exactly when a chain of links joins them.
2. Every entry in the input is listed once, and no other is.
3. A cluster is named for its lowest entry number, whatever the budget.
4. A cluster's connecting links are real input links, they hold it together, and there's one fewer
   of them than it has entries.
5. More links never need more memory: the command keeps to its budget, apart from a small fixed
   amount.
6. A run that fails says so, and never damages the input or leaves half an answer in the output file.
