# Reviews

## 2027-01-08, of 47b4f4c

One small bug was found. No drop or coin was lost, no proved rule broke, and nothing panicked.

### What was tried

- **On the built page, in Chromium:** sipping, carrying and pouring at the Stand; a key held while Mop up finishes; a drag let go outside the picture; buttons pressed twice; damaged saved tricks; and three phone sizes. About 700 random presses, drags and scribbles kept every scene's total.
- **On the rules, after random play in every scene:** about 3,700 gentle breaths at either end, for their pace and for creeping after she lets go; 900 turns and turns back, all within half an inch; and 900 ends pushed to the bottom of a glass. One of those stopped two inches short while the other end stood in a glass, and that wasn't followed up.
- **Also on the rules:** 200 plays with the Seesaw's glasses, and the orders of days 1 to 19,999.
- **Not tried:** other browsers, two fingers at once, and listening to the sounds.

### Bugs

**1. An end that's passing in front of a glass pours into it, through the glass.**

- Input: at a fresh Stand, put Thumb on the heart, dip the star in pink, and Sip for 5 seconds. Drag the star to just left of the cup, halfway down it. Take hold of the straw about three inches from the star, and slide it right until the tip is in front of the cup's middle. The straw now crosses the cup's side, below the rim. Keep hold of it, and hold J for 2 seconds.
- Right answer: the cup stays at 0, and the drops make a puddle. README.md says that an end is in the cup only once it has come in over the rim, and that a falling drop gets into a glass only over its rim.
- What it did: the straw was drawn in front of the cup, and the cup went from 0 to 30.
- Turning does it too. In Siphon, Sip at the heart for 4 seconds, wait one, and hold Turn left for 20. On the rules, 5 drops then started their fall inside a glass that the end was only passing.

### For the owner to decide

1. **One stray drop near her lips stops Sip, with the straw nearly empty.** At a fresh Stand, drag the heart into the blue glass and straight back to where it was, which leaves 1 drop in it. Put Thumb on the heart, push the star to the bottom of the pink, and hold Sip for 3 seconds. The straw goes from 8 drops to 13, where it would have gained 60, and the caption says "It has reached her lips". Taking Thumb off doesn't help. Nor does a short Blow, since the next Sip brings the drop back: after 3 seconds of Blow it stopped at 50, and 11 seconds cleared it. The last drop of a pour does the same if she then swaps ends. README.md allows this ("until lemonade reaches her lips"), but the ticket says "for as long as … the straw can take more", and the caption doesn't say how to get out of it. Should so little stop her?
2. **With a screen reader, the smallest gentle breath is 10 drops.** A click that has no press and release holds Sip or Blow for half a second. The ticket wants a tap to move only a few drops, and the second coin needs her within 5. Should such a click be shorter under a thumb?
3. **A double-click on Sold out sends two customers away,** and there's no Undo. On day 1 the order went from 100 pink to 120 green. A held Enter is guarded against. Should a double-click be?
4. **On an upright phone, a message covers four of the six scene tabs** while it shows. Press Serve with an empty cup at 390 by 800 to see it. Should it go elsewhere?
