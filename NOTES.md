# Notes

## Open questions about the spec
None.

## Rules that must always hold
1. Nobody ever lies on anybody else, or hangs off the bed. People can leave it, and the dog never does.
2. Each sleeper covers the same number of cells in every pose, however much bed it blocks.
3. A deep sleeper stays put, even when cold or cramped, and whatever the others or I do.
4. A sleeper who is cold, cramped or lightly asleep changes to the most comfortable pose within one move, and goes no further. In one move the head goes at most one cell, into any of that sleeper's poses. Every roll changes the cells that they lie on.
5. The dog remembers good spots from night to night. Its memory lasts for one sitting.
6. The morning's chart and map show the night that I really played.
7. The screen warns me of each errand for the half hour before anyone gets up for it. Nobody goes to the sofa, from bed or not, unless the screen just before warned me of that. One warning never hides another.
8. Nobody is left waiting who had room at the head of either side at their chance to move.
9. Nobody leaves the sofa unless I call them, and nobody leaves it twice in a night.
10. Whenever the dog hogs a blanket, more of the dog is under it than if the blanket had stayed.
11. No biscuit appears or vanishes. Those in the tin, on the bed, eaten and lost always add up to what the night began with.
12. Once the dog has eaten a biscuit, it lies still for the next hour, whatever the people or I do, unless there's a noise.
13. Warm bare mattress can be told from cold mattress and from a blanket, on every kind of terminal.
14. Asking to quit and then staying changes nothing in the game.

## Other rules that a player would notice
These are the ones that neither SPEC.md nor README.md gives.

### Moving and sleeping
- Nobody moves for a pose that's no better than their own, but a pose gets less comfortable the longer it's held. A pose that covers the same cells around the head is the same pose, however it's mirrored or turned, so it's no relief from stiffness. That goes for the dog too. A shuffle to another place is still a roll.
- A head may move diagonally. People keep their heads toward the headboard, and the dog lies any way round.
- Moves come before sleep deepens, so someone can roll over and be deep asleep by the end of the same turn.
- People curl up when they're cold. The dog goes on sprawling until it's colder than that, so it may sprawl while the panel says it's cold. It takes its most comfortable move, even if that passes up a warm place that's been left.
- Cold, heat, crowding and a missing pillow make a person's sleep lighter.
- The first night is mild and quiet. Later ones have any weather, a third errand, and a noise that leaves nobody more than dozing.

### Getting up and coming back
- Each person gets up at least once a night. While they're on an errand, the dog only dozes, unless it's sleeping off a biscuit.
- Each warning has its own row in that person's part of the panel. An errand's shows without a break until they get up for it, even while they're on an earlier errand or shut out. The sofa's shows whether they're in bed, shut out or on an errand. Someone on the sofa runs no errands, and has neither warning.
- People take their own side if there's any room there, however uncomfortable. Otherwise they try the other in that same turn, in their own poses, with their head wherever their partner's could land. Their own side stays the same.
- Someone whose two hours are up goes to the sofa, even if a place has just come free.
- A call leaves whatever I'm holding in my hand, and its keys do nothing in the help or the morning. It's refused if they aren't on the sofa, or else if they've already been called back that night. One that leaves them shut out counts, and a refused one doesn't. They forget even an errand that fell due that minute, and the sofa warning goes by the hour that they have left.

### Bedding
- A roll counts against a blanket if it ends with three or more of that sleeper's cells under it, and so does climbing back in. A person shrugs a loose one from the very middle toward their own side.
- The dog can pull a loose blanket in any of eight directions that keeps its middle on the bed. Ties go up (toward the headboard), left, right, down, up-left, up-right, down-left, down-right. If no pull covers more than leaving it would, the blanket stays and the news says nothing of it.
- A blanket can go anywhere. A pillow or the bottle needs clear mattress, except that a pillow can go under a head and whatever of that sleeper is beside it.
- A pillow that's rolled on goes to the floor, unless it's under that sleeper's head. People kick the bottle off too, but the dog lies on it, and then it can't be moved or refilled.
- The bottle goes cold in five hours, on the bed or off it.

### Biscuits
- A biscuit is always first held in the middle of the bed, and leaves the tin only when it's put down. It needs a cell with no body, pillow, bottle or biscuit on it, and an empty tin is refused before anything else.
- Once it's down it can't be moved, and a pillow or the bottle can't go on it. Putting down another loses it even if the dog is lying on it. People take no notice of it as they choose a pose.
- The dog goes by the straight line from its head to the biscuit. At its chance to move, after any roll, it eats one that's under its head or on one of the eight cells around that, unless it began the turn deep asleep. A biscuit stirs it even in the night's last turn.
- The dog sleeps a biscuit off as deeply as anyone can sleep, at the end of that turn and the next five, and then its sleep lightens at the usual rate. Cold, errands and another biscuit don't stir it, but a noise ends it even in the turn that it ate. Meanwhile each screen says until when: an hour after it ate, or 07:00 if that's sooner. On just those screens, the news of an errand doesn't say that it opens one eye.

### The screen and the keys
- At 80 by 24, with or without color, every warning can be read in full, along with the stage of sleep, pose and complaints. The tin's count shows all night, and a biscuit shows on the bed, even under a blanket, unless the dog is lying on it. Neither those nor "sleeping it off" hide anything else.
- The news has two rows, and drops whole sentences that don't fit: rolls first, then dragged blankets, then other upsets to the bedding. It never drops a biscuit's being eaten or knocked off. If that leaves no room for a noise or for someone who comes or goes, the words for a job that I've just done give way. A refusal doesn't, since that turn's news has already been shown.
- With 256 colors, bare mattress is orange or brown just where it has `~~` in letters. Each blanket is red or blue all over, and sleepers keep their own colors under one. A pillow or the bottle shows through as a paler patch, but warmth doesn't. Where both blankets lie, they make a fine check of red and blue. The morning's maps get no shades of their own, so a faint remembered spot has a heart but no orange.
- The running clock waits while I hold something, and the heading then says "paused" in place of "playing". It also waits behind the help and the question about quitting. Behind the question, the heading still says "playing". Each night begins with the clock stopped.
- In the night, the help and the morning, q replaces the keys at the bottom with its question. Keys that don't answer it do nothing, q included. Ctrl-C ends the game at once, and so does q when the terminal is too small.
- Alt with a letter, digit or other character counts as esc and then that key. Alt with an arrow does nothing.

### The morning
- A sleeper holds the cells that they lie on, and the free ones in the rectangle around them. Where rectangles overlap, only the dog holds a free cell, or else Ada. On the map, Ada wins a tie with Ben.
- The map of the dog's memory leaves out the faintest spots.
