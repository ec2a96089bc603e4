# Reviews

## 2027-01-09, of 40c02dc
One bug was found. Places are (across, down) in mm.

### What was tried
- The built page in Chromium, by mouse, touch and keys, in windows 1000, 740 and 360 wide. That took in two tabs, blocked storage, a refused clipboard, and Back and Forward. Links were damaged, percent-encoded, given a query, and pasted in the middle of a stroke.
- The largest and busiest molds, sent as links: the whole grid as casting, a block deep in insulation, checkerboards, and 1,564 separate squares. Each pour ended and its ledger added up. The foundry's memory reached 163 MB, and the longest frame was 1 s, with the squares.
- 300 random molds, in a native build of the foundry, each with 40 random turns of running, winding, drawing and Undo. None panicked. The ledger added up, the link was of the mold in the picture, each entry wound to the moment before its cut, and a replay ended the same, cell for cell.
- Not tried: other browsers, a real phone and a real GPU.

### Bug: a mold that was never poured shows another casting's hollow and choke
**Input.**
1. Under Your own, draw Casting at size 20 from (60, 85) to (130, 85), and Feeder at size 20 from (60, 30) to (60, 60). Copy the link to this bar.
2. Press Clear. Dab Casting at size 20 at (96, 90). Draw Feeder at size 3 from (96, 50) to (96, 72), and at size 20 from (96, 30) to (96, 35). Copy the link to this ball.
3. As a teacher would with two pupils' links, open the bar's in a new tab, and then paste the ball's into that tab. Pour the ball to the end, and press Undo.

**The right answer.** The bar is back with no marks, as it was before the ball replaced it. README.md keeps the marks only "while she mends the rigging, for as long as that part of the casting is there". The ball is gone, and the bar has never been poured.

**What it did.** The bar came back with the ball's red hollow in its middle, from about (96, 71) to (96, 91). It also had the ball's choke, tagged 1, near (94, 69), where the bar has no feeder or neck. Nothing says that they're from another casting.

It happens without links too. Pour a ball under Your own, replace it with the bar in a second tab, and press Your own in the first. The bar has the ball's hollow.

### For the owner to decide
README.md allows each of these, but they could hurt a user. All were seen.

1. **Should an old tab be able to wipe out a newer drawing for good?** Dab Casting under Your own, make a large drawing in a second tab, and close that tab. One stroke in the first replaces what's kept, with no warning, and Undo doesn't bring the large drawing back. Clear and then Undo loses it too, though Clear is meant to be a step that Undo takes back.
2. **Should a reload lose a link's mold?** Open a link, press Pour and reload. The tour starts, and neither the address nor the tab's history has the link. A pupil who has been set a shape loses any rigging that she has added too. The page only warns of that for a link that was made under Your own.
3. **Should a feeder that hangs below the casting get its own advice?** Dab Casting at size 15 at (96, 40). Draw Feeder at size 6 from (96, 50) to (96, 75), and at size 20 from (96, 85) to (96, 100). It leaves 27.2 mm², and says "Keep the path warm, or chill this part so that it freezes first." Do both, with Insulate at size 20 from (96, 70) to (96, 75) and Chill at size 20 at (96, 30). The neck drains empty, the hollow grows to 33.9 mm², and the advice is the same.
4. **Should the etch finish while the page is paused?** Move the slider just as the flywheel's cure turns solid, and then move it to its end. The page says "Sound, but for pinholes" at 100% solid, but shows no spots until she unpauses.
5. **Should a link that's cut just after its `#` get the notice?** It opens the tour on the dumbbell and says nothing, so it could be taken for the mold that was sent.

## 2027-01-09, a second look, of 6c445a1
Two bugs were found, both where the picture differs from the mold that's judged. The code hasn't changed since the review above, so its bug stands too. Places are (across, down) in mm.

### What was tried
- The picture beside the verdict, in Chromium, for gaps and metal that are one cell thick. Also the map of the order of freezing.
- A stroke that's undone at once, in the middle of a pour. That was in a native build of the foundry, on four of the cures and on a ball with feeders of nine sizes, and once on the page.
- Shortcuts while a slider has the focus or a dialog is open, and losing the GPU and hiding the tab while wound back. Those held.
- Six short, square or tall windows, from 320 by 256 to 768 by 1024.
- Not tried: other browsers, a real phone and a real GPU. Links, storage and the largest molds were left to the review above.

### Bug 1: a feeder that stops 1 mm short is drawn as joined, but feeds nothing
**Input.** Under Your own, draw Casting at size 15 from (60, 90) to (130, 90), and Feeder at size 20 from (76, 54) to (116, 54). That leaves one row of sand between them. Pour.

**The right answer.** The picture shows that wall of sand, before the pour and during it. SPEC.md has a pocket draw from a feeder "only through a continuous liquid path", and the picture is all that tells her whether there is one. README.md says that the metal that's judged is in the mold that's drawn.

**What it did.** The empty mold showed one outline around both, with an open joint about 47 mm wide and no sand in it. In the pour, the feeder's liquid lay right on the casting's, with the dashes of a saw line between them. Yet it ended as "Scrap: 1 pocket starved", with 176.0 mm², "Never touched a feeder" and "Draw a feeder that touches this part." With the feeder 1 mm lower, the empty mold looks almost the same, and the casting is "Sound".

A round end does it too, and she gets there by bringing a feeder down until it's seen to join:
- In a window 360 wide, dab Casting at size 20 at (96, 100), and draw Feeder at size 20 from (96, 30) to (96, 59). An open neck is drawn, and the hollow of 79.0 mm² "Never touched a feeder".
- On the dumbbell, draw Feeder at size 17 from (142, 25) to (142, 49). It's drawn as joined to the far ball, which still leaves 119.2 mm². The entry is "Its path closed", so nothing tells her that the new feeder doesn't touch.

### Bug 2: casting that's 1 mm thick isn't drawn, but scraps the pour
**Input.**
1. Under Your own, dab Casting at size 15 at (60, 90), and draw Feeder at size 20 from (60, 40) to (60, 64). Poured now, it's "Sound".
2. Draw Casting at size 6 from (140, 50) to (140, 110). Rub it out at the same size, with the hand 1 mm off: Erase from (141, 48) to (141, 112). Pour.

**The right answer.** The strip that the eraser missed, of 64 cells, is drawn as casting, so that she can see it and rub it out. What's judged has to be in the mold that's drawn.

**What it did.** The bar looked gone. Where the strip is, there was only sand with a faint shadow, with no outline in the empty mold and no metal in the etch. The pour ended as "Scrap: 1 pocket starved", with a spot and "4.0 mm² in all" on bare sand near (134, 48), and "Draw a feeder that touches this part."

It's hard to get rid of, too. Erase at size 20 from (136, 48) to (136, 112) passed over all of it and took none, since a stroke has to start on the strip that she can't see. A dab of that size right on the spot took a third, and the next pour was scrap again, with 2.7 mm².

### For the owner to decide
README.md doesn't rule these out, but they could hurt a user. Both were seen.

1. **Should a stroke that's undone while paused still change the pour?** Dab Casting at size 15 at (96, 90), and draw Feeder at size 10 from (96, 40) to (96, 68). It passes. Wind back to 60%, draw Insulate at size 20 along the feeder, press Undo, and unpause. No time passed between the two, and the mold is the same, cell for cell. But the same pour now ends as scrap, with 2.7 mm² and "Its feeder ran short". Pour again passes. A test shows that the sand is meant to come back cold, but neither the page nor README.md says so, and she's asked to try for just such a small feeder.
2. **Should the mold stay usable in a small window that's wider than it's tall?** At 320 by 256, which is a window of 1280 by 1024 zoomed to 400%, there's no picture at all. At 480 by 270 it's 132 pixels wide. At 568 by 320, a small phone on its side, the timeline's slider is only about 35 pixels long.
