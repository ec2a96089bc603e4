# Reviews

## 2027-01-09, of 40c02dc
One bug was found. Places are (across, down) in mm.

### What was tried
- The built page in Chromium, by mouse, touch and keys, in windows 1000, 740 and 360 wide. That took in two tabs, blocked storage, a refused clipboard, and Back and Forward. Links were damaged, percent-encoded, given a query, and pasted in the middle of a stroke.
- The largest and busiest molds, sent as links: the whole grid as casting, a block deep in insulation, checkerboards, and 1,564 separate squares. Each pour ended and its ledger added up. The foundry's memory reached 163 MB, and the longest frame was 1 s, with the squares.
- 300 random molds, in a native build of the foundry, each with 40 random turns of running, winding, drawing and Undo. None panicked. The ledger added up, the link was of the mold in the picture, each entry wound to the moment before its cut, and a replay ended the same, cell for cell.
- Not tried: other browsers, a real phone and a real GPU.

### Bug: a mold that was never poured shows another casting's hollow and choke
**Input.**
1. Under Your own, draw Casting at size 20 from (60, 85) to (130, 85), and Feeder at size 20 from (60, 30) to (60, 60). Copy the link to this bar.
2. Press Clear. Dab Casting at size 20 at (96, 90). Draw Feeder at size 3 from (96, 50) to (96, 72), and at size 20 from (96, 30) to (96, 35). Copy the link to this ball.
3. As a teacher would with two pupils' links, open the bar's in a new tab, and then paste the ball's into that tab. Pour the ball to the end, and press Undo.

**The right answer.** The bar is back with no marks, as it was before the ball replaced it. README.md keeps the marks only "while she mends the rigging, for as long as that part of the casting is there". The ball is gone, and the bar has never been poured.

**What it did.** The bar came back with the ball's red hollow in its middle, from about (96, 71) to (96, 91). It also had the ball's choke, tagged 1, near (94, 69), where the bar has no feeder or neck. Nothing says that they're from another casting.

It happens without links too. Pour a ball under Your own, replace it with the bar in a second tab, and press Your own in the first. The bar has the ball's hollow.

### For the owner to decide
README.md allows each of these, but they could hurt a user. All were seen.

1. **Should an old tab be able to wipe out a newer drawing for good?** Dab Casting under Your own, make a large drawing in a second tab, and close that tab. One stroke in the first replaces what's kept, with no warning, and Undo doesn't bring the large drawing back. Clear and then Undo loses it too, though Clear is meant to be a step that Undo takes back.
2. **Should a reload lose a link's mold?** Open a link, press Pour and reload. The tour starts, and neither the address nor the tab's history has the link. A pupil who has been set a shape loses any rigging that she has added too. The page only warns of that for a link that was made under Your own.
3. **Should a feeder that hangs below the casting get its own advice?** Dab Casting at size 15 at (96, 40). Draw Feeder at size 6 from (96, 50) to (96, 75), and at size 20 from (96, 85) to (96, 100). It leaves 27.2 mm², and says "Keep the path warm, or chill this part so that it freezes first." Do both, with Insulate at size 20 from (96, 70) to (96, 75) and Chill at size 20 at (96, 30). The neck drains empty, the hollow grows to 33.9 mm², and the advice is the same.
4. **Should the etch finish while the page is paused?** Move the slider just as the flywheel's cure turns solid, and then move it to its end. The page says "Sound, but for pinholes" at 100% solid, but shows no spots until she unpauses.
5. **Should a link that's cut just after its `#` get the notice?** It opens the tour on the dumbbell and says nothing, so it could be taken for the mold that was sent.
