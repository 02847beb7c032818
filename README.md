# The Greyhound Gets the Bed

A game for the terminal. Ada and Ben would like to sleep, and Noodle the greyhound would like every warm place that they leave. Tuck their blankets, place their pillows, move the hot water bottle and bribe Noodle with biscuits, from 23:00 to 07:00. Each morning brings a sleep chart, a map of territory gained, and a map of the spots that Noodle will remember tonight.

    stet build
    tmp/main             # new nights each time
    tmp/main --seed 7    # the same nights each time

It needs a terminal of 80 by 24 or more. With 256 colors the bed is painted in fewer shades than with true color. With fewer still, or with NO_COLOR set, it's drawn in letters. It saves nothing, so Noodle's memory lasts until you quit.

| Key | What it does |
|-|-|
| 1 to 6 | pick a blanket, the bottle or a pillow |
| 7 | pick a biscuit |
| tab | pick the next thing |
| arrows, h j k l | aim it |
| r | turn it |
| enter | put it down, or tuck it in |
| esc | let go of it |
| f | refill the bottle |
| a, b | call Ada or Ben back from the sofa |
| space | wait ten minutes |
| p | run or stop the clock |
| n | start the next night, in the morning |
| ? | help |
| q | ask to quit: y quits, and esc or n stays |

Jobs are free before lights out, and take ten minutes after. Start by putting the bottle at the foot of the bed, to keep Noodle there. The panel warns of each errand half an hour ahead. If you haven't lured Noodle away, a pillow turned along the inner side of their place makes it likelier that they get back in.

Nobody can move Noodle, but a biscuit can draw it away from someone. Noodle stirs, goes for the biscuit, eats it and then sleeps it off for an hour, which only a noise cuts short. People can block its way. Noodle doesn't look for a way round, and doesn't give up, so it may doze behind them until morning. You lose a biscuit if a person rolls or climbs onto it, if you put down another, or if it's still there at 07:00. The tin, above the bed, starts with two, and each night adds two more, up to four. On the bed a biscuit is a yellow bone, or `o==o` in letters (`o~~o` where it's warm).

People climb back in at the head of their own side, or at the head of the other if there's no room there. If neither side has room, they wait.

Anyone who spends two hours in all waiting or lying awake goes to the sofa. You can call each of them back once a night, and that's a job like any other. Clear their place first, since they're only half won over: after another hour of waiting or lying awake, they go back for the rest of the night. They forget any errand that's already due, and keep their later ones. So that you get the usual warning, none of those is due until 40 minutes after the call.

## What's proved, and where each proof stops
A turn is ten minutes of the night, and a cell is one square of the bed.

- **Bodies** never overlap or hang off the bed, and the dog never leaves it. Each sleeper covers the same number of cells in every pose.
- **Deep sleep.** Someone who begins a turn deep asleep ends it in the same pose and place. Moving the bedding moves nobody.
- **Moves.** Everyone gets one chance to move in each turn: Ada, then Ben, then the dog. A sleeper is restless if they're awake, lightly asleep, or sound asleep but cold or cramped. Unless they get up, a restless sleeper takes the most comfortable pose that keeps their head within a cell of where it was, and anyone else lies still. Only the edge of the bed or another body blocks a move. Which ways round each may lie is only tested.
- **Rolls.** Nobody turns over on the spot, with their head and body on the very same cells. Someone who lies still makes no news and upsets no bedding. That every other move changes the cells is only tested, for all pairs of poses and ways round.
- **Stiffness** comes from holding a pose. Rolling over or climbing in clears it, and passing up a chance to move doesn't. How it builds up, and which ways of lying count as the same pose, are only tested.
- **Cold and cramped.** A sleeper is cold when the average warmth under them, plus what their pose saves or loses, is below 60, where 0 is freezing and 100 is toasty. A person is cramped when they touch others in four places or more, and touching the dog counts double. The dog is never cramped. Each cell's warmth is only tested.
- **Comfort.** Other things being equal, a person prefers to be less cold, hot or crowded, to have a pillow and fewer lumps, to be nearer the headboard, to change a stiff pose, and to spread out when warm. With a biscuit on the bed, the dog prefers its head nearer to that, whatever else is true. Otherwise it prefers better spots (warm or remembered ones), a shape that suits it, more company, fewer pillows underfoot, and to be nearer the best free spot. How each of those is measured, and how they weigh against each other, is only tested.
- **Errands.** Nobody gets up for one before it's due, or until its warning has applied for a whole half hour, even if they've just been called back. The warning lasts until they get up for it or go to the sofa. Once it's due, only deep sleep keeps them in bed. How long an errand takes is only tested.
- **Getting back into bed.** Nobody is left waiting who, at their chance to move, had room with their head in the top two rows and within four columns of either side. Someone who climbs in takes the most comfortable place on their own side, or on the other if their own has none. Which side is whose, that a head lands nowhere else, and that people try as soon as an errand ends, are only tested.
- **The sofa.** A person goes there as soon as they've spent two hours in all waiting or lying awake, and never sooner. A call sets that count to one hour. From an hour and a half on, the warning applies unless they're sound or deep asleep, or already on the sofa. Nobody goes there unless it applied as the turn began.
- **Calling.** Nobody leaves the sofa unless they're called, and nobody leaves it twice in a night. A call works if they're on the sofa and haven't yet been called back that night, and is refused otherwise. At their next chance to move they climb in or are shut out. They forget the errands that are already due. The rest are due when they were or 40 minutes after the call, whichever is later. The call itself changes nothing on the bed, and nobody else's sleep or errands. That their coming back doesn't stir the dog, and that only a and b call anyone, are only tested.
- **Memory.** The dog remembers each spot where it was sound or deep asleep and not cold, and no others. The next night starts with that memory. A spot fades by a quarter a night at most, and is never quite forgotten. How much a nap adds, and that the dog gets back there, are only tested.
- **Jobs.** One that's done is free before lights out, and takes ten minutes after. One that's refused leaves the night as it was. Which are refused, calls aside, and that a job puts the right thing in the right place, are only tested.
- **Blankets.** A sleeper's pull on a tucked blanket doesn't move it, but uses up one of the four pulls that a tuck holds for. A person's pull on a loose one moves it a column toward the nearer side, until its middle is there. The dog's pull moves it one cell at most, to where it covers most of the dog. That counts as hogging only if the blanket moves, and then more of the dog is under it than if it had stayed. That each roll pulls on the blankets is only tested, and so is how the dog settles a tie.
- **The tin.** The biscuits in the tin, on the bed, eaten and lost always add up to what the tin held at bedtime. Putting one down takes one from the tin, and each night adds two to what's left, up to four. That the first tin holds two is only tested.
- **A biscuit on the bed** leaves the dog no more than dozing at the end of each turn, unless it's sleeping one off. The dog eats it only if its head ends the turn within a cell of it, and it didn't begin the turn deep asleep. None is left on the bed at 07:00. That the dog does eat one within its reach is only tested. So is that a biscuit is lost when a person lands on it, and never without a cause.
- **Sleeping it off.** Once it has eaten, the dog is as deep asleep as anyone can be, and lies still for an hour, whatever you or the people do. Only a noise cuts that short. It does so at once, and leaves the dog no more than dozing. How its sleep lightens afterward is only tested.
- **The morning.** The report is worked out from everyone's real position and stage of sleep at the end of every turn. Rest is from 0 to 100, and the stars start where both people's reaches 40, 55 and 65. On the map, a cell goes to whoever held it longest, if that was an hour or more, and to the dog in a tie. Finding who held it in each turn, and what light and sound sleep are worth, are only tested.

Several of these rules rely on the screen. That it shows the warnings, times, stars, chart and maps that the game has worked out is only tested.

The proofs don't rule out a crash. Indexes and arithmetic that aren't proved safe are checked at run time.

## What else is only tested
- How sleep deepens, what noises do, where pillows, the bottle and biscuits can go, and what sleepers and time do to them.
- That each person gets up at least once a night, and that the dog only dozes during an errand, unless it's sleeping off a biscuit.
- That nights without a biscuit play as they would with no tin. The test compares 18 nights of random jobs with a record of a program that has none.
- That nights on which nobody is called back play as they would with no calling. The test compares the screens of 8 nights of random jobs, biscuits and refused calls with a record of a program that has none.
- That the other side of the bed changes nothing until someone climbs in there. The test compares the screens of 6 sittings with a record of a program in which nobody can.
- That warm bare mattress is unlike cold mattress and blankets on every kind of terminal, and that with 256 colors the warmth, blankets and sleepers have the right hues. The tests read what the terminal is sent.
- That asking to quit and then staying changes nothing.
- That the panel shows every warning in full, for just as long as it applies. The test counts the time lost from the screens, and doesn't ask the game.
- That the news is in whole sentences, and tells of every noise, of everyone who comes or goes, and of every biscuit that's eaten or knocked off.
- All other drawing, and the keys.

## The code
In src/, `poses` and `bodies` say who can lie where, `warmth`, `comfort` and `sleep` say why they move, and `night` passes the turns. `memory` and `diary` carry over to the next night, and `morning` works out the report. `app` has the player's actions, and `view` has the keys and chooses a screen. `comfort_rules` has the definitions of cold, cramped and comfortable that the proofs hold `comfort` to.
