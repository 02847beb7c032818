# The Greyhound Gets the Bed

A game for the terminal. Ada and Ben would like to sleep, and Noodle the greyhound would like every warm place that they leave. Tuck their blankets, place their pillows and move the hot water bottle from 23:00 to 07:00. Each morning brings a sleep chart, a map of territory gained, and a map of the spots that Noodle will remember tonight.

    stet build
    tmp/main             # new nights each time
    tmp/main --seed 7    # the same nights each time

It needs a terminal of 80 by 24 or more. With fewer than 256 colors, or with NO_COLOR set, the bed is drawn in letters. It saves nothing, so Noodle's memory lasts until you quit.

| Key | What it does |
|-|-|
| 1 to 6, tab | pick a blanket, the bottle or a pillow |
| arrows, h j k l | aim it |
| r | turn it |
| enter | put it down, or tuck it in |
| esc | let go of it |
| f | refill the bottle |
| space | wait ten minutes |
| p | run or stop the clock |
| n | start the next night, in the morning |
| ? | help |
| q | quit |

Jobs are free before lights out, and take ten minutes after. Tuck both blankets in first. The panel warns of each errand half an hour ahead, so have a pillow ready to save their place.

## What's proved
- Bodies never overlap or hang off the bed, and the dog never leaves it.
- Each sleeper covers the same number of cells in every pose.
- Someone who begins a turn deep asleep ends it in the same pose and place. Moving the bedding moves nobody.
- Everyone gets one chance to move in each turn. At that chance, a sleeper who stays in bed, isn't deep asleep, and is cold, cramped, lightly asleep or awake takes the most comfortable pose within one move. Anyone else who stays in bed lies still.
- The game lists an errand as coming from half an hour before it's due until the person gets up for it or goes to the sofa, and nobody gets up for one that isn't listed. Showing that list is only tested.
- Each night's naps go into the dog's memory, and the next night starts with that memory. A spot fades by a quarter a night at most, and is never quite forgotten.
- Each turn adds one entry to the night's log, with everyone's real position and stage of sleep.

## What's only tested
- What counts as cold, cramped or comfortable, how sleep deepens, and what the bedding, errands and noises do.
- That the panel shows every warning in full, and has shown an errand's for the half hour before anyone gets up for it. When the sofa warning applies.
- Which naps were good ones, and that the dog heads for warm and remembered spots.
- That the morning's chart and map match the night, and all other drawing and keys.

Indexes and arithmetic that aren't proved safe are checked at run time.

## The code
In src/, `poses` and `bodies` say who can lie where, `warmth`, `comfort` and `sleep` say why they move, and `night` passes the turns. `memory` and `diary` carry over to the next night, and `morning` works out the report. `app` has the player's actions, and `view` has the keys and chooses a screen.
