# The Greyhound Gets the Bed

This is a game for the terminal. Ada and Ben would like to sleep, and Noodle the greyhound would like every warm place that they leave. You try to give the couple a good night by tucking their blankets, placing their pillows, moving the hot water bottle and bribing Noodle with biscuits. Each morning brings a sleep chart, a map of territory gained, and a map of the spots that Noodle will remember tonight.

## Build it and try it
You need the Stet toolchain, and a terminal of 80 by 24 or more. Run these in the project's folder:

    stet build
    tmp/main --seed 7

The same seed and keys always give the same nights, so you can follow along. Leave out `--seed` to get new nights each time.

1. Press space 14 times. It's now 01:20, Noodle is lying against Ben, and the panel says that he is `cramped, no pillow`.
2. Press 7 to pick a biscuit, j four times to aim it at the foot of the bed, and enter to put it down.
3. Press space twice. The news under the bed begins `Noodle eats the biscuit.`, and the panel says `sleeping it off until 02:50`.
4. Press space 31 more times, or hold it down. The top of the screen says:

       Morning 1  ★★☆  A decent night, considering the legs.

Ben's rest is 59, where without the biscuit it would have been 26. Press n for the next night, or q and then y to quit. The game saves nothing, so Noodle's memory lasts until you quit.

With 256 colors the bed is painted in fewer shades than with true color. With fewer still, or with NO_COLOR set, it's drawn in letters.

## How to play
A night runs from 23:00 to 07:00, in turns of ten minutes. Putting something down, refilling the bottle and calling someone back are your jobs. They're free until you let the first turn pass, and after that each takes a turn, unless it's refused.

| Key | What it does |
|-|-|
| 1 to 6 | pick a blanket, the bottle or a pillow |
| 7 | pick a biscuit |
| tab | pick the next thing |
| arrows, h j k l | aim it |
| r | turn it |
| enter | put it down, or tuck it in |
| esc | let go of it |
| f | refill the bottle |
| a, b | call Ada or Ben back from the sofa |
| space | wait ten minutes |
| p | run or stop the clock |
| n | start the next night, in the morning |
| ? | help |
| q | ask to quit: y quits, and esc or n stays |

**Warmth.** Orange, or `~~` in letters, shows where the bed is warm. Start by putting the bottle at the foot of the bed, to keep Noodle there.

**Errands.** People get up in the night, and the panel warns you half an hour ahead. They climb back in at the head of their own side, or of the other if theirs is full. If neither side has room, they wait. If you haven't lured Noodle away, a pillow turned along the inner side of their place makes it likelier that they get back in.

**The sofa.** Anyone who spends two hours in all waiting or lying awake goes to the sofa. You can call each of them back once a night. Clear their place first, since after another hour of waiting or lying awake they go back for good. They forget any errand that's already due, and none of their later ones is due until 40 minutes after the call.

**Biscuits.** Nobody can move Noodle, but a biscuit can draw it away from someone. Noodle stirs, goes for the biscuit, eats it and sleeps it off for an hour, which only a noise cuts short. People can block its way. Noodle doesn't look for a way round or give up, so it may doze behind them until morning.

The tin, above the bed, starts with two biscuits, and each night adds two more, up to four. You lose one if a person rolls or climbs onto it, if you put down another, or if it's still there at 07:00. On the bed a biscuit is a yellow bone, or `o==o` in letters (`o~~o` where it's warm).

**The morning.** Everyone's rest is scored out of 100. The stars go by the lower of Ada's and Ben's: you get one from 40, two from 55 and three from 65.

## What is proved
`stet prove` shows that these rules hold for every seed, whatever you do. They're about what the game works out, and not about what it draws. A cell is one square of the bed.

### Moving
- Bodies never overlap or hang off the bed, and Noodle never leaves it. Each sleeper covers the same number of cells in every pose.
- Everyone gets one chance to move in a turn: Ada, then Ben, then Noodle. Moving the bedding moves nobody.
- Someone who begins a turn deep asleep stays put. So does a sound sleeper who isn't cold or cramped, unless they get up.
- Anyone else who stays in bed takes the most comfortable pose that fits, with their head within a cell of where it was.
- Nobody turns over on the spot, in the same pose on the same cells. Rolling or climbing in clears stiffness. Lying still doesn't, and it makes no news and upsets no bedding.

### Comfort
- A sleeper is cold when the average warmth under them, plus what their pose saves or loses, is below 60, where 100 is toasty.
- A person is cramped when they touch others in four places or more, and Noodle counts double. Noodle is never cramped.
- Other things being equal, a person prefers to be less cold, hot or crowded, to have a pillow and fewer lumps, to be nearer the headboard, to change a stiff pose, and to spread out when warm.
- Above all, Noodle prefers its head nearer to a biscuit. Other things being equal, it prefers better spots, a shape that suits it, more company, fewer pillows underfoot, and to be nearer the best free spot.

### Getting up and coming back
- Nobody gets up for an errand until it's due and its warning has applied for half an hour. After that, only deep sleep keeps them in bed. The warning lasts until they get up for it or go to the sofa.
- Nobody is left waiting who had room, at their chance to move, with their head in the top two rows and within four columns of either side. They take the most comfortable place on their own side, or on the other if theirs has none.
- A person goes to the sofa as soon as they've lost two hours, and never sooner or without its warning. The warning applies from an hour and a half, unless they're sound or deep asleep or already there.
- Only a call gets anyone off the sofa, and it works just once a night for each of them. It sets their lost time to an hour, and at their next chance to move they climb in or wait.
- A call forgets or puts off their errands as described above. It changes nothing on the bed, and nobody else's sleep or errands.

### Jobs, blankets and biscuits
- A job that's done is free before the first turn, and takes one turn after. A refused job leaves the night as it was.
- A tucked blanket holds for four pulls. A person's pull moves a loose one a column toward the nearer side, until its middle is there.
- Noodle's pull moves a loose blanket one cell at most, to where it covers most of Noodle. That counts as hogging only if it moves, and then it covers more.
- The biscuits in the tin, on the bed, eaten and lost always add up to what the tin held at bedtime. Putting one down takes one from the tin, none is on the bed at 07:00, and each night adds two, up to four.
- A turn that ends with a biscuit on the bed leaves Noodle no more than dozing, unless it's sleeping one off. Noodle eats one only if its head ends the turn within a cell of it, and it didn't begin the turn deep asleep.
- Once it has eaten, Noodle is deep asleep and lies still for an hour. Only a noise cuts that short, and at once leaves it no more than dozing.

### The morning
- The report is worked out from everyone's real position and stage of sleep at the end of every turn. Rest is from 0 to 100, and the stars start at 40, 55 and 65.
- The map gives a cell to whoever held it longest, if that was an hour or more, and to Noodle in a tie.
- Noodle remembers just the spots where it was sound or deep asleep and not cold, and takes them into the next night. A spot fades by a quarter a night at most, and is never quite forgotten.

The proofs don't rule out a crash. Indexes and arithmetic that aren't proved safe are checked as the game runs.

## What is only tested
`stet test --scripts` tries the rest, on chosen nights and on generated ones.

- **The screen and the keys** are only tested. That includes showing each warning in full for as long as it applies, the news, the stars, the chart and the maps, warm places on every kind of terminal, and asking to quit.
- **Of moving,** tests cover how sleep deepens, what noises do to people, which ways round each sleeper may lie, how stiffness builds up, what counts as the same pose, and that every roll changes the cells.
- **Of comfort,** they cover each cell's warmth, how each thing that a sleeper prefers is measured, and how those weigh against each other.
- **Of getting up,** they cover that each person does so every night, how long an errand takes, and that it stirs Noodle where a call doesn't. They also cover that people try to climb in as soon as it ends, which side is whose, and that a head lands nowhere else.
- **Of jobs and bedding,** they cover which jobs are refused (calls aside), that a job puts the right thing in the right place, that each roll pulls on the blankets, how Noodle settles a tie between pulls, and what sleepers and time do to pillows and the bottle.
- **Of biscuits,** they cover that the first tin holds two, that Noodle does eat one within its reach, and how its sleep lightens afterward. They also cover that one is lost when a person lands on it, and never without a cause.
- **Of the morning,** they cover who held each cell in each turn, what light and sound sleep are worth, how much a nap adds to a memory, and that Noodle gets back to the spot.

Three more tests compare whole sittings with records of earlier versions. They check that biscuits, calls and the other side of the bed change nothing until they're used.

## The code
The program is in src/.

| To find | Read |
|-|-|
| who can lie where | `grid`, `poses`, `bodies` |
| the blankets, pillows, bottle and tin | `bedding` |
| why sleepers move | `warmth`, `sleep`, `comfort`, and `comfort_rules` for the definitions that the proofs hold `comfort` to |
| what a night has in store, and how a turn passes | `plan`, `night` |
| each rule of the night, with its proofs | `moves`, `sleeping`, `absences`, `errands`, `sofa`, `calls`, `biscuits` and `log`, in night/ |
| the report, and what carries over to the next night | `morning`, `memory`, `diary` |
| what the player can do | `app` |
| which screen is showing, and the keys | `view` |
| the screens | `night_screen`, `morning_screen`, `help_screen` |
| what the news tells, and the game's wording | `news`, `words` |
| how the bed is drawn | `looks`, and then `picture` and `palette` for paint, or `sketch` for letters |

A rule's tests are in the .tests file beside it, and warnings.tests has those of both kinds of warning. Shared helpers are in src/testing/, and night.tests sets up special nights. test/run.stet plays a week in the built program. NOTES.md has the rules that must always hold, and the finer ones that this page leaves out.
