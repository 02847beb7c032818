# Notes

## Open questions about the spec
- **What is "one move"?** Here the head stays where it is or goes to one of the eight cells around it, and the body takes any of that sleeper's poses. People keep their heads toward the headboard, and the dog lies any way round.
- **Does a deep sleeper who is cold or cramped roll over?** The spec says both that such a sleeper rolls over and that deep sleepers stay put. Here staying put wins, and the discomfort makes their sleep lighter until they can move.

## Rules that must always hold
1. Nobody ever lies on anybody else, or hangs off the bed.
2. Each sleeper covers the same number of cells in every pose, however much bed it blocks.
3. A deep sleeper stays put, whatever the others or I do.
4. A sleeper who is cold, cramped or lightly asleep changes to the most comfortable pose within one move, and goes no further.
5. The dog remembers good spots from night to night.
6. The morning's chart and map show the night that I really played.
