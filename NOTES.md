# Notes

## Open questions about the spec
None.

## Rules that must always hold
1. Nobody ever lies on anybody else, or hangs off the bed.
2. Each sleeper covers the same number of cells in every pose, however much bed it blocks.
3. A deep sleeper stays put, even when cold or cramped, and whatever the others or I do.
4. A sleeper who is cold, cramped or lightly asleep changes to the most comfortable pose within one move, and goes no further. In one move the head goes at most one cell, into any of that sleeper's poses.
5. The dog remembers good spots from night to night. Its memory lasts for one sitting.
6. The morning's chart and map show the night that I really played.
7. People can leave the bed, and the dog never does.
8. Nobody gets up for an errand unless the screen has warned me of that errand for the half hour before.
9. One warning never hides another.
10. Nobody goes to the sofa unless the screen just before warned me of it, whether they were in bed or not.
11. Whenever Noodle hogs a blanket, more of Noodle is under it than if the blanket had stayed.
12. Every roll changes the cells that the sleeper lies on.
13. No biscuit appears or vanishes. Those in the tin, on the bed, eaten and lost always add up to what the night began with.
14. Once Noodle has eaten a biscuit, it lies still for the next hour, whatever the people or I do, unless there's a noise.
15. Until I put down my first biscuit, every night plays just as it would with no tin.
16. Nobody leaves the sofa unless I call them, and nobody leaves it twice in a night.
17. Until I first call someone back, every night plays just as it would with no calling.
18. Warm bare mattress can be told from cold mattress and from a blanket, on every kind of terminal.
19. Nobody is left waiting who had room at the head of either side at their chance to move.
20. Asking to quit and then staying changes nothing in the game.

## Other rules that a player would notice
- Ada moves first in each turn, then Ben, then the dog. Nobody moves for a pose that's no better than their own, but a pose gets less comfortable the longer it's held. Climbing in starts that afresh, and so does any roll.
- A pose that covers the same cells around the head is the same pose, however it's mirrored or turned, so it's no relief from stiffness. That goes for the dog too. A shuffle to another place is still a roll.
- A head may move diagonally. People keep their heads toward the headboard, and the dog lies any way round.
- Moves come before sleep deepens, so someone can roll over and be deep asleep by the end of the same turn.
- People curl up when they're cold, and spread out when they're warm. The dog goes on sprawling until it's colder than that, so it may sprawl while the panel says it's cold. It's never cramped.
- The dog takes its most comfortable move, even if that passes up a warm place that's been left.
- Cold, heat, crowding and a missing pillow make a person's sleep lighter.
- Each person gets up at least once a night, though not from deep sleep. While they're on the errand, the dog only dozes, unless it's sleeping off a biscuit.
- An errand's warning shows from half an hour before it's due until the person gets up for it, without a break, even while they're on an earlier errand or shut out. Someone on the sofa runs no errands, and gets no warning.
- Once a person has spent an hour and a half in all waiting or lying awake, the sofa warning shows while they're awake or lightly asleep in bed, shut out or on an errand. It doesn't show on the sofa.
- Each warning has its own row in that person's part of the panel. At 80 by 24, with or without color, all of them can be read in full, along with the stage of sleep, pose and complaints.
- Alt with a letter, digit or other character counts as esc and then that key. Alt with an arrow does nothing.
- In the night, the help and the morning, q replaces the keys at the bottom with a question. Then y quits, and esc or n only takes the question away. Other keys do nothing, q included, and the clock waits. Ctrl-C ends the game at once, and so does q when the terminal is too small.
- With 256 colors, bare mattress is orange or brown just where it has `~~` in letters. Each blanket is red or blue all over, and sleepers keep their own colors under one. A pillow or the bottle shows through as a paler patch, but warmth doesn't. Where both blankets lie, they make a fine check of red and blue.
- The news has two rows, and drops whole sentences that don't fit: rolls first, then dragged blankets, then other upsets to the bedding. It never drops a biscuit's being eaten or knocked off. If that leaves no room for a noise or for someone who comes or goes, the words for a job that I've just done give way. A refusal doesn't, since that turn's news has already been shown.
- People climb back in at the head of their own side if there's any room there, however uncomfortable. Otherwise they climb in at the head of the other side in that same turn, in the most comfortable of their own poses, with their head wherever their partner's could land. Their own side stays the same. They wait only if neither side has room. After two hours in all of waiting or lying awake, they go to the sofa, even if a place has just come free.
- Calling someone back from the sofa is a job, and whatever I'm holding stays in my hand. At their chance to move in that turn they climb in as after an errand, or are shut out. The call itself stirs nobody else.
- A call sets their time spent waiting or lying awake to one hour, and the sofa and its warning go by that count. When it reaches two hours again, they go to the sofa for the rest of the night.
- A call makes them forget any errand that's already due, even one that fell due that minute. They keep their later errands, but none is due until 40 minutes after the call.
- A call is refused if they aren't on the sofa, or else if they've already been called back that night. A call that leaves them shut out counts, and a refused one doesn't. Its keys do nothing in the help or in the morning.
- The first night is mild and quiet. Later ones have any weather, a third errand, and a noise that leaves nobody more than dozing.
- A tucked blanket holds for four rolls. A person then shrugs it toward the nearer edge, or from the very middle toward their own side. A roll counts if it ends with three or more of their cells under the blanket, and so does climbing back in.
- After such a roll the dog pulls a loose blanket one cell, in whichever of the eight directions covers most of its body and keeps the blanket's middle on the bed. Ties go up (toward the headboard), left, right, down, up-left, up-right, down-left, down-right. If no pull covers more than leaving it would, the blanket stays and the news says nothing of it.
- A blanket can go anywhere. A pillow or the bottle needs clear mattress, except that a pillow can go under a head and whatever of that sleeper is beside it. A refused job takes no time.
- A pillow that's rolled on goes to the floor, unless it's under that sleeper's head. People kick the bottle off too, but the dog lies on it, and then it can't be moved or refilled.
- The bottle goes cold in five hours, on the bed or off it.
- The tin holds two biscuits on the first night. Each later night adds two to what's left, up to four. One leaves the tin only when it's put down.
- A biscuit is always first held in the middle of the bed. It needs a cell with no body, pillow, bottle or biscuit on it, and an empty tin is refused before anything else. A pillow or the bottle can't go on it.
- A biscuit can't be moved. It's lost when I put down another, even if the dog is lying on it, when a person rolls or climbs onto it, or at 07:00. People take no other notice of it.
- A turn that ends with a biscuit on the bed leaves the dog no more than dozing, and that includes the night's last. While it's there, the nearer the dog's head is to it in a straight line, the more comfortable the pose, whatever else is true.
- At its chance to move, after any roll, the dog eats a biscuit that's under its head or on one of the eight cells around that, unless it began the turn deep asleep.
- The dog sleeps a biscuit off as deeply as anyone can sleep, at the end of that turn and the next five. Then its sleep lightens at the usual rate. Cold, errands and another biscuit don't stir it. A noise ends it at once and leaves it dozing, even in the turn that it ate.
- Each screen on which the dog is sleeping it off says until when: an hour after it ate, or 07:00 if that's sooner. On just those screens, the news of an errand doesn't say that it opens one eye.
- The tin's count shows all night. A biscuit shows on the bed, even under a blanket, unless the dog is lying on it. At 80 by 24, neither these nor "sleeping it off" hide anything else.
- A good spot is one where the dog was sound or deep asleep, and not cold. The morning's map leaves out the faintest.
- A sleeper holds the cells that they lie on, and the free ones in the rectangle around them. Where rectangles overlap, only the dog holds a free cell, or else Ada. The map gives a cell to whoever held it longest, if that was an hour or more. The dog wins ties, and Ada wins one with Ben.
- Rest is out of 100, and the stars go by the lower of Ada's and Ben's: one from 40, two from 55 and three from 65.
