# Reviews

## 2027-01-08, after "Call them back from the sofa"
**I found no bug.**

### What I tried
- The ticket's seven cases, for their rests or news, and one sitting of 301 nights.
- 8,000 nights of random jobs, biscuits and calls, with 4,463 calls that worked. A separate checker followed the screens for overlaps, deep sleep, the time lost, both kinds of warning, refused calls, the news, the tin, sleeping it off, and the morning's chart and rests.
- 200 first nights with only space pressed, to see that nobody is shut out who had room on their own side.
- A biscuit on every free cell, at four times of night for 8 seeds, and the README's advice about the bottle.
- The built program in a terminal: the running clock with calls, the help and a thing in hand; resizing from 1 by 1 to 400 by 150; repeated keys, Ctrl, Alt, a paste and bad bytes; and the ends of the seed's range.

### For the owner to decide
1. **Should someone use the other side of the bed when theirs is taken?** With `--seed 199`, press only space. Ben moves into Ada's place while she fetches water. She has "no room to get in!" from 04:20, though she'd fit on his side throughout, and is on the sofa at 06:10. Calling her then leaves her shut out again. NOTES.md says that people climb in on their own side, so it's deliberate, but it's common. Of first nights with seeds 0 to 199, left alone, 74 shut someone out, and in 47 of those there was room on the other side for some of the wait. When Ben is the one in the way, bribing Noodle doesn't clear her place.
2. **Should Noodle give up on a biscuit that it can't reach?** With `--seed 4`, press space 24 times, and then `7hhhhhkkkk` and enter. From 03:40 Noodle's head stays at (6, 0), with the couple between it and the biscuit. It only dozes until morning, when the biscuit is lost. That follows NOTES.md, but the help just says that Noodle "goes to eat it". It's rare: no other of the 1,794 biscuits that I put down this way lasted two hours.
3. **Should an earlier call cost an errand that a later one doesn't?** This is the open question in NOTES.md. With `--seed 209`, press space 48 times and n. Call Ada at 02:50, and she's in the bathroom at 03:40. Call her at 03:00, and she never goes. Forgetting the errand would only move that edge half an hour earlier.
4. **Should Alt with an arrow do anything?** NOTES.md says that Alt with a key counts as esc and then that key. Press 1 and Alt-k, and the blanket is let go. Press 1 and Alt-up (`ESC [ 1 ; 3 A`), and nothing happens. That does no harm, so it may be the note that should change.
