# Reviews

## 2027-01-08, after "Call them back from the sofa"
**I found no bug.**

### What I tried
- The ticket's seven cases, for their rests or news, and one sitting of 301 nights.
- 8,000 nights of random jobs, biscuits and calls, with 4,463 calls that worked. A separate checker followed the screens for overlaps, deep sleep, the time lost, both kinds of warning, refused calls, the news, the tin, sleeping it off, and the morning's chart and rests.
- 200 first nights with only space pressed, to see that nobody is shut out who had room on their own side.
- A biscuit on every free cell, at four times of night for 8 seeds, and the README's advice about the bottle.
- The built program in a terminal: the running clock with calls, the help and a thing in hand; resizing from 1 by 1 to 400 by 150; repeated keys, Ctrl, Alt, a paste and bad bytes; and the ends of the seed's range.

### For the owner to decide
1. **Should someone use the other side of the bed when theirs is taken?** With `--seed 199`, press only space. Ben moves into Ada's place while she fetches water. She has "no room to get in!" from 04:20, though she'd fit on his side throughout, and is on the sofa at 06:10. Calling her then leaves her shut out again. NOTES.md says that people climb in on their own side, so it's deliberate, but it's common. Of first nights with seeds 0 to 199, left alone, 74 shut someone out, and in 47 of those there was room on the other side for some of the wait. When Ben is the one in the way, bribing Noodle doesn't clear her place.
2. **Should Noodle give up on a biscuit that it can't reach?** With `--seed 4`, press space 24 times, and then `7hhhhhkkkk` and enter. From 03:40 Noodle's head stays at (6, 0), with the couple between it and the biscuit. It only dozes until morning, when the biscuit is lost. That follows NOTES.md, but the help just says that Noodle "goes to eat it". It's rare: no other of the 1,794 biscuits that I put down this way lasted two hours.
3. **Should an earlier call cost an errand that a later one doesn't?** This is the open question in NOTES.md. With `--seed 209`, press space 48 times and n. Call Ada at 02:50, and she's in the bathroom at 03:40. Call her at 03:00, and she never goes. Forgetting the errand would only move that edge half an hour earlier.
4. **Should Alt with an arrow do anything?** NOTES.md says that Alt with a key counts as esc and then that key. Press 1 and Alt-k, and the blanket is let go. Press 1 and Alt-up (`ESC [ 1 ; 3 A`), and nothing happens. That does no harm, so it may be the note that should change.

## 2027-01-08, a second look, where the review above didn't go
**I found one bug. It's in the drawing, and I found none in the rules.**

### Bug: with 256 colors, warm places are grey, and so is much of the red blanket
- **Input.** Run `env -u COLORTERM -u NO_COLOR TERM=xterm-256color tmp/main --seed 7`, and press space 30 times. It's 04:00, and Ben has just got up.
- **The right answer.** His place is marked as warm. The help says "Orange, or ~~, shows where the bed is warm", and README.md falls back to letters only with *fewer* than 256 colors. With true color, columns 8 to 10 of rows 1 and 2 are rust on a navy sheet, and with NO_COLOR they have `~~`.
- **What it did.** Those cells are dark grey (color 239) on a dark grey sheet (237), with no orange and no `~~`. All that night, every bare cell that has `~~` in letters was grey 238 or 239. So the player can hardly see the warm places that the game is about.
- **The same greys stand for other things.** At bedtime, 14 of the red blanket's 20 free cells are 238 or 239 inside its hem, so blanket and warm bare mattress look alike. Press `3kk` and enter then, and the bare cells above and below the full bottle are 239 too.

### What else I tried
- 3,000 nights, in sittings of ten, with 89,511 random jobs aimed anywhere on the bed, turned or not. A separate model agreed on every refusal, tuck, shrug, hog and kick, on each biscuit eaten or lost, and on the gauges, the bodies in letters, and the morning's territory and memory maps. Both people left the bed every night, and every noise left all three no more than dozing.
- The README's pillow wall, at 25,378 places and times. It helps: put in the fourth column from their own side as they get up, it raises getting straight back in from 92% to 98% for Ada, and from 95% to 99% for Ben. In the middle of the bed it does little or nothing.
- 400 later nights, with and without Noodle's memory. It does go back: on average 23% of its body lies on the ♥ cells, against 15%.
- The painted bed as a picture, in true color and in 256 colors, and 15 settings of TERM and the color variables.
- Ctrl-Z and `fg` with the clock running, four signals, a closed terminal, redirected input and output, bad options, the keypad, and mouse and focus events.

### For the owner to decide
1. **Should q ask before it ends a sitting?** With `--seed 7`, press space 48 times, n, space twice, 1 and then q. It quits at once, and Noodle's memory is gone, as README.md says. But q is next to 1, 2, a and tab, and the keys at the bottom don't list it while something is in hand. Without `--seed` the seed is never shown, so those nights can't be played again.
