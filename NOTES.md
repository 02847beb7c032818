# Notes

## Open questions about the spec
- **What is "one move"?** Here the head stays where it is or goes to one of the eight cells around it, and the body takes any of that sleeper's poses. People keep their heads toward the headboard, and the dog lies any way round.
- **Does a deep sleeper who is cold or cramped roll over?** The spec says both that such a sleeper rolls over and that deep sleepers stay put. Here staying put wins, and the discomfort makes their sleep lighter until they can move.
- **Should the dog's memory outlast the program?** The spec doesn't ask for a file, so here it lasts for all the nights of one sitting, and nothing is saved.
- **Can people leave the bed?** The spec speaks of space "that anyone leaves for a moment". Here people get up on errands, and may be shut out or give up for the sofa. The dog never leaves.

## Rules that must always hold
1. Nobody ever lies on anybody else, or hangs off the bed.
2. Each sleeper covers the same number of cells in every pose, however much bed it blocks.
3. A deep sleeper stays put, whatever the others or I do.
4. A sleeper who is cold, cramped or lightly asleep changes to the most comfortable pose within one move, and goes no further.
5. The dog remembers good spots from night to night.
6. The morning's chart and map show the night that I really played.

## Other rules that a player would notice
- Ada moves first in each turn, then Ben, then the dog. Nobody moves for a pose that's no better than their own, but a pose gets less comfortable the longer it's held.
- Sleepers curl up when they're cold, and spread out when they're warm. The dog is never cramped.
- Cold, heat, crowding and a missing pillow make a person's sleep lighter.
- Each person gets up at least once a night, though not from deep sleep, and the panel warns of it half an hour ahead. While they're on the errand, the dog only dozes.
- People climb back in at the head of their own side, and wait if there's no room. After two hours in all of waiting or lying awake, they go to the sofa for the night.
- The first night is mild and quiet. Later ones have any weather, a third errand, and a noise that leaves nobody more than dozing.
- A tucked blanket holds for four rolls. A person then shrugs it toward the edge, and the dog pulls it toward itself.
- A blanket can go anywhere. A pillow or the bottle needs clear mattress, except that a pillow can go under a head and whatever of that sleeper is beside it. A refused job takes no time.
- A pillow that's rolled on goes to the floor, unless it's under that sleeper's head. People kick the bottle off too, but the dog lies on it, and then it can't be moved or refilled.
- The bottle goes cold in five hours, on the bed or off it.
- A good spot is one where the dog was sound or deep asleep, and not cold. The morning's map leaves out the faintest.
- A sleeper holds the cells that they lie on, and the free ones in the rectangle around them. The map gives a cell to whoever held it longest, if that was an hour or more. The dog wins ties.
- Rest is out of 100, and the stars go by the lower of Ada's and Ben's: one from 40, two from 55 and three from 65.
