# The Greyhound Gets the Bed

A game for the terminal. Ada and Ben would like to sleep, and Noodle the greyhound would like every warm place that they leave. Tuck their blankets, place their pillows, move the hot water bottle and bribe Noodle with biscuits, from 23:00 to 07:00. Each morning brings a sleep chart, a map of territory gained, and a map of the spots that Noodle will remember tonight.

    stet build
    tmp/main             # new nights each time
    tmp/main --seed 7    # the same nights each time

It needs a terminal of 80 by 24 or more. With fewer than 256 colors, or with NO_COLOR set, the bed is drawn in letters. It saves nothing, so Noodle's memory lasts until you quit.

| Key | What it does |
|-|-|
| 1 to 6 | pick a blanket, the bottle or a pillow |
| 7 | pick a biscuit |
| tab | pick the next thing |
| arrows, h j k l | aim it |
| r | turn it |
| enter | put it down, or tuck it in |
| esc | let go of it |
| f | refill the bottle |
| a, b | call Ada or Ben back from the sofa |
| space | wait ten minutes |
| p | run or stop the clock |
| n | start the next night, in the morning |
| ? | help |
| q | quit |

Jobs are free before lights out, and take ten minutes after. Start by putting the bottle at the foot of the bed, to keep Noodle there. The panel warns of each errand half an hour ahead. If you haven't lured Noodle away, a pillow turned along the inner side of their place makes it likelier that they get back in.

Nobody can move Noodle, but a biscuit can draw it away from someone. Noodle stirs, goes for the biscuit, eats it and then sleeps it off for an hour, which only a noise cuts short. You lose a biscuit if a person rolls or climbs onto it, if you put down another, or if it's still there at 07:00. The tin, above the bed, starts with two, and each night adds two more, up to four. On the bed a biscuit is a yellow bone, or `o==o` in letters (`o~~o` where it's warm).

Anyone who spends two hours in all waiting or lying awake goes to the sofa. You can call each of them back once a night, and that's a job like any other. Clear their place first, since they're only half won over: after another hour of waiting or lying awake, they go back for the rest of the night. They forget any errand that's already due, and keep their later ones. So that you get the usual warning, none of those is due until 40 minutes after the call.

## What's proved, and where each proof stops
- **Bodies** never overlap or hang off the bed, and the dog never leaves it. Each sleeper covers the same number of cells in every pose.
- **Deep sleep.** Someone who begins a turn deep asleep ends it in the same pose and place. Moving the bedding moves nobody.
- **Moves.** Everyone gets one chance to move in each turn: Ada, then Ben, then the dog. At that chance, a sleeper who stays in bed, isn't deep asleep, and is cold, cramped, lightly asleep or awake takes the most comfortable pose within one move. Of the ways that they may lie, only the edge of the bed or another body rules one out. Anyone else who stays in bed lies still. Which ways round each may lie, and where people climb back in, are only tested.
- **Rolls.** Nobody mirrors or turns their pose onto the very same cells, and someone who lies still makes no news and upsets no bedding. That every other move changes the cells is tested, for all pairs of poses and ways round.
- **Stiffness.** Rolling over or climbing in starts it afresh, and a chance to move that isn't taken leaves it as it was. How it builds up, and which ways of lying count as the same pose, are only tested.
- **Cold and cramped.** A sleeper is cold when the average warmth under them, plus what their pose saves or loses, is below 60. A person is cramped when they touch others in four places or more, where the dog counts double. The dog never is. Each cell's warmth is only tested.
- **Comfort.** Other things being equal, a person prefers to be less cold, hot or crowded, to have a pillow and fewer lumps, to be nearer the headboard, to change a stiff pose, and to spread out when warm. With a biscuit on the bed, the dog prefers its head nearer to that, whatever else is true. Otherwise it prefers more appealing cells, a shape that suits it, more company, fewer pillows underfoot, and to be nearer the best spot. How each of those is measured, and how they weigh against each other, is only tested.
- **Errands.** Nobody gets up for one before it's due, or without its having been listed as coming for the whole half hour before, even if they've just been called back. It stays listed until they get up for it or go to the sofa. Once it's due, only deep sleep keeps them in bed. Showing the list, and how long an errand takes, are only tested.
- **The sofa.** A person goes there as soon as they've spent two hours in all waiting or lying awake, and never sooner. A call sets that count to one hour. Once it's at an hour and a half, the warning applies just when they're awake or lightly asleep in bed, shut out or on an errand. Nobody goes there unless it applied as the turn began, whether they were in bed or not. Showing it is only tested.
- **Calling.** Nobody leaves the sofa unless they're called, and nobody leaves it twice in a night. A call works just when they're on the sofa and haven't yet been called back that night. At their next chance to move they climb in or are shut out. They forget just the errands that are already due, and the rest are due when they were or 40 minutes after the call, whichever is later. The call itself changes nothing on the bed, and nobody else's sleep or errands. That they climb in whenever there's room, that the turn which follows doesn't stir the dog, and that only a and b call anyone, are only tested.
- **Memory.** The dog's naps are just the places where it was sound or deep asleep, and not cold. Each night's go into its memory, and the next night starts with that memory. A spot fades by a quarter a night at most, and is never quite forgotten. How much a nap adds, and that the dog gets back there, are only tested.
- **Jobs.** One that's done is free before lights out, and takes ten minutes after. One that's refused leaves the night as it was. Which are refused, calls aside, and that a job puts the right thing in the right place, are only tested.
- **Blankets.** A pull on a tucked blanket loosens it by one, and doesn't move it. A person's pull on a loose one moves it a column toward the nearer side, until its middle is there. The dog's pull moves it one cell at most, to where it covers most of the dog. It counts as hogging just when the blanket moves, and then more of the dog is under it than if it had stayed. That each roll pulls on the blankets, and how the dog settles a tie, are only tested.
- **Biscuits.** No job or turn changes the total of those in the tin, on the bed, eaten and lost, and that total is what the tin held at bedtime. The tin loses one just when one is put down, and each night adds two to what's left, up to four. None is on the bed after 07:00. A turn that leaves one on the bed leaves the dog no more than dozing, unless it's sleeping one off. After its chance to move, the dog eats one just when that's within a cell of its head, and it didn't begin the turn deep asleep. That the first tin holds two, that people take no notice of a biscuit, and that each roll or climb onto one knocks it off, are only tested.
- **Sleeping it off.** From the turn in which it eats, the dog is as deep asleep as anyone can be for six screens, and lies still for an hour, through any jobs and turns, unless there's a noise. A noise ends it at once, and leaves the dog no more than dozing. How its sleep lightens afterward, and showing the time, are only tested.
- **The morning.** Each turn adds one entry to the night's log, with everyone's real position and stage of sleep, and the report holds that log, with a map that's worked out from it. Rest is from 0 to 100, and the stars start where both people's reaches 40, 55 and 65. Given who held a cell in each turn, it goes to whoever held it longest, if that was an hour or more, and to the dog in a tie. What light and sound sleep are worth, finding those holders, and drawing the stars, chart and maps are only tested.

The proofs are about calls that return, so they don't rule out a panic. Indexes and arithmetic that aren't proved safe are checked at run time.

## What else is only tested
- How sleep deepens, what noises do, where pillows, the bottle and biscuits can go, and what sleepers and time do to them.
- That each person gets up at least once a night, and that the dog only dozes during an errand, unless it's sleeping off a biscuit.
- That nights without a biscuit play as they did before there were any. The test compares 18 nights of random jobs with a record of the earlier program.
- That nights on which nobody is called back play as they did before calling. The test compares the screens of 8 nights of random jobs, biscuits and refused calls with a record of the earlier program.
- That the panel shows every warning in full, for just as long as it applies. The test counts the time lost from the screens, and doesn't ask the game.
- That the news is in whole sentences, and tells of every noise, of everyone who comes or goes, and of every biscuit that's eaten or knocked off.
- All other drawing, and the keys.

## The code
In src/, `poses` and `bodies` say who can lie where, `warmth`, `comfort` and `sleep` say why they move, and `night` passes the turns. `memory` and `diary` carry over to the next night, and `morning` works out the report. `app` has the player's actions, and `view` has the keys and chooses a screen. `comfort_rules` has the definitions of cold, cramped and comfortable that the proofs hold `comfort` to.
