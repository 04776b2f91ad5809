# Reviews

## 2027-01-08, of 47b4f4c

One small bug was found. No drop or coin was lost, no proved rule broke, and nothing panicked.

### What was tried

- **On the built page, in Chromium:** sipping, carrying and pouring at the Stand; a key held while Mop up finishes; a drag let go outside the picture; buttons pressed twice; damaged saved tricks; and three phone sizes. About 700 random presses, drags and scribbles kept every scene's total.
- **On the rules, after random play in every scene:** about 3,700 gentle breaths at either end, for their pace and for creeping after she lets go; 900 turns and turns back, all within half an inch; and 900 ends pushed to the bottom of a glass. One of those stopped two inches short while the other end stood in a glass, and that wasn't followed up.
- **Also on the rules:** 200 plays with the Seesaw's glasses, and the orders of days 1 to 19,999.
- **Not tried:** other browsers, two fingers at once, and listening to the sounds.

### Bugs

**1. An end that's passing in front of a glass pours into it, through the glass.**

- Input: at a fresh Stand, put Thumb on the heart, dip the star in pink, and Sip for 5 seconds. Drag the star to just left of the cup, halfway down it. Take hold of the straw about three inches from the star, and slide it right until the tip is in front of the cup's middle. The straw now crosses the cup's side, below the rim. Keep hold of it, and hold J for 2 seconds.
- Right answer: the cup stays at 0, and the drops make a puddle. README.md says that an end is in the cup only once it has come in over the rim, and that a falling drop gets into a glass only over its rim.
- What it did: the straw was drawn in front of the cup, and the cup went from 0 to 30.
- Turning does it too. In Siphon, Sip at the heart for 4 seconds, wait one, and hold Turn left for 20. On the rules, 5 drops then started their fall inside a glass that the end was only passing.

### For the owner to decide

1. **One stray drop near her lips stops Sip, with the straw nearly empty.** At a fresh Stand, drag the heart into the blue glass and straight back to where it was, which leaves 1 drop in it. Put Thumb on the heart, push the star to the bottom of the pink, and hold Sip for 3 seconds. The straw goes from 8 drops to 13, where it would have gained 60, and the caption says "It has reached her lips". Taking Thumb off doesn't help. Nor does a short Blow, since the next Sip brings the drop back: after 3 seconds of Blow it stopped at 50, and 11 seconds cleared it. The last drop of a pour does the same if she then swaps ends. README.md allows this ("until lemonade reaches her lips"), but the ticket says "for as long as … the straw can take more", and the caption doesn't say how to get out of it. Should so little stop her?
2. **With a screen reader, the smallest gentle breath is 10 drops.** A click that has no press and release holds Sip or Blow for half a second. The ticket wants a tap to move only a few drops, and the second coin needs her within 5. Should such a click be shorter under a thumb?
3. **A double-click on Sold out sends two customers away,** and there's no Undo. On day 1 the order went from 100 pink to 120 green. A held Enter is guarded against. Should a double-click be?
4. **On an upright phone, a message covers four of the six scene tabs** while it shows. Press Serve with an empty cup at 390 by 800 to see it. Should it go elsewhere?

## 2027-01-08, of b5387ba

This second review looked where the first didn't, and found one more small bug. Nothing panicked, and All together was right whenever it was read. The first review's bug and questions weren't tried again, and the code hasn't changed since.

### What was tried

- **On the built page, in Chromium:** two fingers at once, and an interrupted touch; the order of Tab, and dipping by arrow keys; tricks earned in two windows at once; blocked storage; the end of a day at five sizes, with a double-click on Next day; the picture's shape at 23 sizes; dark mode and forced colors; a slowed processor; and the hints of Lucky bend, Seesaw and Snail.
- **On the rules, left alone:** each scene for 15 minutes, and about 5,500 plays for a minute or more after her last move, to see whether the lemonade stops. That found the bug.
- **On the rules, after random play that included Draw:** 4,500 gentle breaths, each watched for 15 seconds; 600 tries at emptying and refilling the straw gently; 600 presses of Loop or Unloop, and 318 moves of a glass that held an end, none of which lost an end; and 1,000 ends pushed to a glass's bottom. All of those got there, so the first review's one that stopped short wasn't seen again.
- **Also on the rules:** 373 lines drawn back and forth over themselves, most of them along a wall, the ceiling or the table. None left a kink.
- **Not tried:** other browsers, a real phone or screen reader, and listening to the sounds.

### Bugs

**1. One drop can go in and out of an empty glass without end.**

- Input: at a fresh Stand, drag the star straight down into the pink, until its tip is about half an inch above the floor (120, 565 in the picture). Wait 9 seconds, and put Thumb on the heart. Drag the star straight to the very bottom of the cup, in about half a second, and then touch nothing.
- Right answer: the lemonade settles within a few seconds, since nothing drives it. README.md says that lemonade comes to rest in a dipped end.
- What it did: the cup's count went 0, 1, 0, 1, changing between two and three times a second, and the straw's went 7, 6, 7, 6. It hadn't slowed after 100 seconds. That happened on the page in three tries out of three.
- It depends on the depth and the timing. On the rules, 10 of 620 such trips to the cup did it, most of them with a gentle Sip first. It happens at the heart too, and one case on the rules was still going after ten minutes. No drop is lost.

### For the owner to decide

1. **Pushing an end to the bottom of a raised glass can take it out through the bottom.** At a fresh Stand, Tab to the star and hold the Down arrow. The star dips, goes on down to the table in front of the books, and spills 6 drops. With separate presses, two or three a second, the 12th reaches the bottom and the 14th goes through. A drag does the same once it's two inches too far, which on an upright phone is about 15 pixels of finger. Sip then draws only air. The ticket's cases begin with "push the star to the bottom". Should the floor stop an end that's already in the glass?
2. **While one finger holds Sip, a second finger can't press Loop, Unloop, Draw, Serve, Sold out or a scene's tab.** Nothing happens, and nothing says why. It can drag the straw and press Blow, and README.md promises any finger only for Thumb. Should the other buttons answer it too?
3. **With Draw on, a double-click on the straw still ties a loop,** while the message says "Draw a longer line." The pencil stays in her hand. Should it do only one of those?
