# Casting Without Hollows

This is a web page that teaches a foundry apprentice how to make a sound casting. The apprentice is called "she" here and in the code.

Metal shrinks as it freezes, so a casting has to freeze toward a *feeder*, which is a reservoir of spare liquid. Liquid that's cut off from its feeder leaves a hollow, and the casting is scrap. She draws a shape or picks one of five patterns, and adds its *rigging*: feeders, insulation, and cold blocks called *chills*. Then she pours, and watches the grains grow in from the walls of a cross section. When all is solid, the page tells her whether it passed, and why each hollow formed.

## Running it
You need Stet, and a browser that has WebGPU. Run this in the project's folder, and open http://127.0.0.1:8080.

    stet run

The page starts with a tour of the patterns. To make your first casting:

1. Press **Anvil**, and then **Pour**. It freezes in under a minute, or sooner with **Fast forward**. The liquid in its foot turns crimson as it's cut off, and the verdict is "Scrap: 1 pocket starved".
2. Look under "Why each hollow starved", which says "Its path closed". A blue diamond shows where: the narrow waist froze while the foot was still liquid.
3. Slide **Brush size** all the way up. Press **Insulate**, and click on the waist, to keep it warm. Press **Chill**, and drag along the bottom of the foot from end to end, so that it freezes first.
4. Press **Pour**. The verdict is now "Sound", or more often "Sound, but for pinholes", and the casting is 80% of the mold.

Then try the other patterns, or draw a casting under **Your own**. Press `?` for a list of the keys.

## What's proved and what's tested, in brief
It's **proved**, for any mold, that metal poured always equals solid plus liquid, that metal moves only along a continuous liquid path, and that a pocket that's cut off ends with exactly its own shrinkage as cavity. It's also proved that the verdict and the ledger are true of the metal, that winding back shows a moment as it was, and that a link or a saved drawing reads back as the same mold.

It's **only tested** that heat flows and grains grow as they should, that a pour ends, and that Undo brings back the right mold. So are the picture, the controls, and the browser's storage and clipboard. "Proofs and tests", below, has the detail.

    stet prove                # proves the rules
    stet test                 # runs the tests, some of them in Chromium
    stet run slow/pours.stet  # pours the largest molds and many sets of grains, in six minutes

## Known limits
- If she pauses at the solid end before the etch has run, pinholes have no spots until she unpauses.
- A window of 320 by 256 has no picture, and at 568 by 320 the timeline is very short.
- Following the advice for a feeder that hangs below the casting can enlarge the hollow.
- A reload after Pour loses a link's mold, and a link that's cut just after its `#` gets no notice.
- Unlike in a real foundry, a long thin plate can pass when fed from one end, and so can a feeder that's buried in the casting.
- It has been run only on Chromium's software GPU, so its frame rate on a real one hasn't been measured.

## The rules
The mold is 192 by 144 cells, each a millimeter square. Metal is counted in whole drops, and a drop loses a sixteenth of its size as it freezes. A *pocket* is a body of liquid whose cells share sides, and a *moment* is a sixtieth of a second at the usual speed.

### Brushes
- Casting covers anything, and Feeder covers anything but casting. Insulate and Chill cover sand and each other, and never metal. Chill's brush is square, and the others are round.
- Erase spares the casting unless the stroke starts on it, or on bare sand that's at most two cells across and two up or down from some of it. So one that starts on a feeder, a chill or insulation always spares it.
- To draw with keys, she tabs to the mold, moves the brush with the arrows, and holds Space.

### Patterns and pouring
- Each of the five patterns comes out hollow as it's rigged. **Show a cure** replaces the whole mold, strokes and all, with one that passes, and pours it.
- Until she works the mold herself, the page tours the patterns and their cures.
- **Pour** and **Pour again** use her latest mold, with new grains. They turn Pause off, and leave Fast forward as it is.
- Pause and Fast forward are never both on. Pressing the one that's on goes back to the usual speed.
- The mold is full from the first moment, even in parts that don't touch. The ladle is only for show.
- The numbers for heat are chosen to make a lesson of half a minute, and aren't a real alloy's. Time speeds up as a pour goes on.

### The verdict
- A pocket that's cut off leaves a *hollow* if its cavities come to 0.5 mm² or more, and otherwise a *pinhole*.
- A casting is scrap if it has a hollow, or if all of its cavities total 1.0 mm² or more. The exact amount decides, so one whose ledger rounds up to 1.0 still passes. Cavity in a feeder never counts.
- One that passes is plain "Sound" only if it has no cavity at all. It's scored by its share of the mold, so a smaller feeder is better.
- She's told "Fed so far" until a pocket is cut off, and is warned as soon as what's been cut off must scrap the casting. A hollow takes precedence over "Too many pinholes", both then and in the verdict.
- A pocket is judged as it was when it lost its last feeder. It's counted once however it splits after that, and its one label gives the total. So the dumbbell with no feeder has two cavities and one label, and the flywheel now and then counts four pockets and not five.
- A feeder feeds from any height, since the lesson is about the path. But it drains from the top, so one that hangs below the casting empties at the joint and cuts itself off, the sooner the narrower that joint is. Under a 24 mm block, which shrinks by 36 mm², a feeder 8 mm wide leaves 28 mm² hollow, and one as wide as the block leaves only 1.1. Under a 12 mm block, that same feeder leaves only pinholes.

### The picture
- Motes stream along the paths that feed the metal. Liquid that's cut off turns crimson. When all is solid the section is etched, and its grains shimmer under a lamp that follows the pointer. She can also map the order of freezing, in which a closed loop is a hot spot.
- All of the metal that's judged is shown, and it's shown joined only where it is. That holds in the empty mold, the pour, the etch and the map, on a phone too.
- A wall of sand, insulation or chill shows even if it's one cell thick, and so does one cell of casting or feeder. So that they stand out, thin metal is drawn brighter than it would be, and a thin wall doesn't glow.
- Cells that share a side are drawn as an open joint, and cells that meet only at a corner aren't. The saw line's dashes are drawn only inside a joint, so one that's a cell or two wide has none.
- Curves are smoothed, but never past the middle of a cell.

### Spots and labels
- The etch shows every pocket that was cut off. One with a cavity three cells across shows as that cavity. Any other gets a *spot* of red dye with a white rim, which is larger than life.
- A pinhole's spot is plain red, and has no label. A hollow's is larger, and has a dark middle.
- Each hollow has a label, inside the picture, with a line to its own pocket. No label covers another. Past twelve, the smallest hollows go without, and the verdict still counts them.
- A label stands above its pocket if it can, and moves to keep off other hollows, chokes, lines and spots. In a tight crowd, a line may still pass under another label.

### Why each hollow starved
- The labeled hollows of the latest moment reached are listed in the order that they were cut off, the larger first on a tie. An entry gives the size, the percentage of metal that was solid then, rounded down, and a cause with advice.
- The cause is "Never touched a feeder" if it was cut off from the start. It's "Its path closed" if the feeders that it was last joined to still held, anywhere in them, enough liquid to fill the hollow, and otherwise "Its feeder ran short". A feeder is a body of feeder cells that share sides, and its liquid is measured just after the cut, at its size as a liquid.
- In the last two cases it has a *choke*: a cell beside the pocket, on its last liquid path to a feeder or in that feeder, which lost its last liquid as the pocket was cut off. That's shown by a blue diamond, and tagged with its entry's number. While she's wound back, a later choke may lie over a label.
- Pressing an entry winds to the last moment when that pocket was fed, or to the start if it never was, and rings its choke.

### Changing the mold, and the marks
She changes the mold by a *stroke* of a brush, or by a *swap*, which replaces all of it. The patterns' buttons, Your own, Show a cure, Clear, the tour and links all swap it.

When a change empties the mold, the hollows, spots and chokes of the latest moment reached can stay in it as *marks*, to guide her as she mends the rigging.

| The change | The pour | The marks |
|-|-|-|
| A stroke, or the Undo of one | Goes on if it can | Stay |
| A swap that keeps the pattern and the casting | Ends | Stay |
| The Undo of that | Goes on if it can | Stay |
| A swap to another pattern, with the same casting | Ends | Go |
| The Undo of that | Goes on if it can | Go, though a pour that goes on can leave its own |
| A swap to another casting, or the Undo of one | Ends | Go |
| Opening any link | Ends | Go |

- A pour can go on if only chills and insulation have changed, and it isn't solid at the moment shown. A change to the casting or a feeder empties the mold, even if it's undone at once, and so does any change to the cells at the solid end.
- A mark that stays lasts for as long as that part of the casting is there. A choke that's in a feeder goes with the casting beside it, so it outlasts that feeder.
- Within one moment, only the net change to the chills and insulation counts. If she puts them back as they were, by Undo or by a brush, the pour goes on exactly as if she hadn't touched them. Whatever stays for even one moment goes in cold, as does the sand that replaces it later.

### The timeline
- A pour's slider runs from the moment that the mold is full to the latest moment reached, and says what share of the metal is solid, rounded down.
- Moving it pauses the pour and ends the tour. The metal, grains, rigging, ledger, labels and headline are then as they were, with any change that she made at that very moment. Looking back never changes her drawing, what's kept, or Undo.
- Unpausing replays the same pour, with the rigging that she changed along the way, and goes on past the latest moment.
- While she's wound back, a stroke applies to the mold that's shown. If the pour goes on through a stroke or an Undo, it does so from the moment shown. Later moments are dropped for good, with the rigging that she changed in them, even if she then puts the mold back as it was. A stroke that changes nothing drops nothing.
- On the five patterns, any moment appears within half a second. In a longer pour the rigging is shown first and the metal catches up, and a stroke meanwhile counts from the slider's moment.
- It takes at most 200 MB, lasts until the mold is emptied or poured again, and isn't saved.

### Undo
- Undo takes back her last stroke or swap, and goes back up to 50 steps. It brings back her latest mold as it was before that change, even while she's wound back. One that changed nothing takes no step.
- The tour or a link takes a step only if it replaces her own work. Then one Undo brings that back, however long the tour has run.
- When a stroke, Clear or Undo replaces a drawing that another tab has kept since this one last changed it, the next Undo brings back that drawing, and keeps it again. Further Undos go back through this tab's own steps. That holds too if she has only looked at the other's drawing, by Your own, and then pressed Undo.

### Her drawing
- *Her drawing* is the mold as it last stood under **Your own**, with its rigging, and the browser keeps it. It doesn't keep the pour, or changes to the five patterns.
- It changes only by her own strokes, Clear or Undo, and is saved as each of those ends. The tour, the other patterns and links never change it, and nor does opening or closing a tab.
- **Your own** brings it back, unpoured. **Clear** is offered only there, and blanks it.
- With two tabs open, the later change is the one that's kept, as a whole mold. A tab goes on showing its own until she presses Your own there, or comes back to it by Undo. A stroke that changes nothing saves nothing.
- If what's kept can't be read, Your own opens blank. If the browser won't save, the drawing lasts until a reload. The page says so in either case.

### Links
- **Copy link** copies a link to her latest mold, the one that Pour would use, with all of its rigging. It holds the whole mold, and not the pour or its grains. The page says "Link copied", or if the browser refuses, shows the link to copy by hand.
- The button is disabled while there's no casting. It ends the tour, and leaves the pour alone.
- Opening a link, in a new tab or an open one, swaps in that mold, unpoured, with no tour.
- A mold that was made from one of the five patterns opens with its lesson and Show a cure. One that was made under Your own has neither.
- **A link's mold never becomes her drawing,** even if it was made under Your own and she draws on it. As with a pattern, her changes to it aren't kept, unless she copies a new link. So a teacher can try a class's molds without losing her own, but nobody can move a drawing into another browser's Your own.
- The address keeps the link, so that a reload opens it again, until she draws, pours or otherwise works the mold. Pasting it again then starts it afresh.
- If anything else follows the address's `#`, such as a link that's been cut short, the page says "That link couldn't be read", and carries on as it would without it.

**The form of a link is fixed,** since links get kept in lesson notes. It's the page's address, then `#mold=`, and then these bytes in URL-safe base64, with no padding. For the five patterns and their cures, that's under 2,000 characters.

| Bytes | |
|-|-|
| 4 | The CRC-32 of all the rest, high byte first |
| 1 | The pattern: 0 for Your own, and 1 to 5 for the dumbbell, ingot, anvil, bell and flywheel |
| The rest | The cells, in rows from the top, with a byte for each run of 1 to 51 that are alike. It's 51 × material + length − 1, where 0 to 4 are sand, insulation, chill, feeder and casting. A run may go on into the next row |

## Proofs and tests
### Proved
These hold for any mold, any grains and any change to the rigging. A *tick* is one step of the freezing, and a moment has one to eight of them.

Of the metal, in melt, pockets, feeding and casting:
- Metal poured always equals solid plus liquid, and the cavities add up to exactly the shrinkage.
- The pockets that are tracked are exactly the connected bodies of liquid, and after each tick one is flagged as cut off just when it has no feeder. Bodies of metal that don't touch are never put down as one pocket.
- Metal moves only along a continuous liquid path. Any set of cells with no such path across its border neither gains nor loses metal, grows its cavities by exactly its own shrinkage, and is never joined to other liquid again. A path that closes during a tick still feeds for the rest of it.
- No cavity opens in a sound cell of the casting while its pocket still has liquid in a feeder.
- When a pocket is cut off, its cavity is foretold. That's never revised, whatever she does later, and is exactly what it has once it's frozen. The casting has no other cavity.
- A cell with liquid that the heat and grains have picked to freeze gains solid, unless it's drained dry first. No other cell does, and none ever gains liquid.
- A tick never runs for ever, and a cell with liquid loses some in each tick that finds it at 890 °C or below. So a pour ends if its mold cools.

Of what she's told, in report, page/words, spots, labels, causes and entries:
- Each figure in the ledger is the true count from the cells.
- "Fed so far", the warnings, "Scrap" and plain "Sound" are each given just when the rules say, with the true number of hollows. No casting passes while any metal is liquid, with a cell of the casting that's half empty, or with 1.0 mm² of cavity.
- Once the mold has filled, each hollow is reported once with its true size, and no pinhole is. The twelve largest get room for a label, and no two rooms overlap. That each is inside the picture is checked on every call.
- In a solid casting, every pocket that was cut off has a cavity three cells across, or a spot of the right kind on one of its own cells. No spot is on sound metal or a feeder.
- A hollow that's cut off from the start "Never touched a feeder". Any other has a choke, as the rules define one. That such a cell is found is checked on every call. A hollow's cause and choke, and the amount that was solid at its cut, are never revised, and that amount is true.
- The twelve largest hollows are listed once each, with their own sizes and causes, in the order of the times that are recorded for their cuts, and the larger first on a tie.

Of what she does, in foundry, timeline, mold, kept and link:
- Painting a chill or insulation never reshapes the casting or a feeder, and a mold with no casting is never poured.
- Once the metal has caught up with the slider, it's exactly as it was at that moment. Winding and replaying change no moment, and winding never changes her mold, her drawing or Undo. A pour that has ended gets no other end unless she changes it.
- A change to the rigging drops the later moments, leaves the earlier ones as they were, and changes nothing of the metal in its own but the heat.
- Anything that changes the casting leaves no pour and no marks, unless it's a stroke or the Undo of one.
- Apart from taking in what the browser has kept, her drawing changes only under Your own, by a stroke, Clear or Undo. It's then flagged to be saved, and nothing else flags it. Your own brings it back unpoured, and its saved letters read back cell for cell.
- There's a link just when there's a casting. It reads back as her latest mold, cell for cell, with its pattern if that's one of the five, and opening it leaves no pour and no marks.
- Reading any text as a link ends without a panic. If it gives a mold, that fills the grid, has the rim of sand that no brush can paint, and isn't taken for her drawing. If not, the mold, the pour and Undo are left alone.

The proofs stop at the report's figures, the verdict's headline and the lists of labels, spots and entries. Except in reading a link, they don't rule out a panic: indexes, sums and sizes are **checked at run time** wherever the compiler couldn't prove them safe.

### Only tested
- How heat flows and grains grow, and so which cells freeze next and which liquid drains first.
- That a mold cools, and so that a pour ends. The tests pour generated drawings about 50 mm across while changing their rigging, and metal that's one cell thick. slow/pours.stet pours blocks that nearly fill the grid, deep in insulation, which take up to two minutes at the usual speed.
- That each pour has different grains, that each pattern leaves hollows and each cure doesn't, and that a fan of thin bars is always scrap. The tests try at least three sets of grains, and slow/pours.stet another 24 on each run. The closest is the flywheel's cure, with about 0.4 mm² of pinholes.
- That a label's words fit, that it keeps off other things, and that its line ends on a cavity of its own pocket.
- Whether a path closed or a feeder ran short, which is compared with a slow model. Also the times and percentages of the cuts, the moment that an entry winds to, that the list is of the latest moment, and the chokes' diamonds and tags.
- The rest of the table of changes, which marks a stroke keeps, and telling the Undo of a stroke from that of a swap.
- Which mold Undo brings back, and what a stroke or Undo does while she's wound back. Generated runs of winding and rigging are compared with a pour that was never wound, and that's given only the mold that each moment ended with.
- That each stroke reaches her drawing and is really saved, with two tabs, with full storage, and with text that can't be read.
- The form and length of links, Copy link, the address, and that damage is noticed. The tests cut a link short at every length, and change, drop or add a character at every place. Other damage has about one chance in four billion of passing the checksum. A pattern's or a cure's link has at most 1,520 characters after the `#`, and the busiest mold's about 34,000.
- The picture, and that it shows the metal that's judged. Tests read back its colors, with thin walls and lone cells in all four views on a phone. A cavity is drawn with ragged walls, so its size on the screen is only roughly its true one.
- The controls, the rest of the page's text, the example at the top of this page, and the timeline's limit of 200 MB.

Two things were only checked by hand. One is that the link to copy by hand comes up selected. The other is speed, in Chromium with the GPU's drawing turned off. A moment of a pattern took at most 0.07 s to appear, and one of the longest pours 1.2 s, with no frame over 0.06 s and 155 MB of memory.

## The code
It's all in site/src, but for the slow check. In its comments, the mold that she's working on is "on the bench".

| | |
|-|-|
| cell, pockets, melt | The rules, in whole numbers. changes and regions have the terms and lemmas for their proofs |
| heat, grains, feeding, casting | One pour: where it freezes, and what has been cut off |
| causes | Why a hollow starved, and its choke |
| timeline | A pour's moments, which are played again from a few copies |
| report | The ledger and the list of hollows, and what it means for them to be true |
| entries | The list of why each hollow starved |
| labels, spots, tags | Where the labels, the spots of dye and the chokes' numbers go |
| grid, shapes, mold, patterns | The mold |
| drafting | Strokes, swaps and Undo, and what they do to her drawing |
| marks | The marks, and the table of what each change leaves of them and of the pour |
| kept | Her drawing as it's saved. saved/, at the top, records that layout |
| link | A mold as the text of a link |
| foundry | Ties those together, and runs as Wasm. It gives the page a report, and samples, currents and a ladle to draw |
| draw/ | The shaders. Start with scene. outline decides where each material's edge is drawn, and thin what counts as thin |
| app, page/, tour | The page |

The tests are in site/src too.

| | Needs a browser | What it tests |
|-|-|-|
| x.tests, beside x.stet | No | That module alone |
| tests/foundry/ | No | A subject, such as marks, undo or links, by giving orders to a whole foundry |
| tests/browser/ | Yes | A subject on the page itself, under the same name if it's in both |
| tests/helpers/ | | Nothing. working drives a foundry, browsing and colors drive and read the page, and drawings and sketch make molds |

Spec functions, claims and slow models restate the code in order to check it, so they're never merged with it.

The page uses Stet's look, icons, tooltips, toasts, dialog, shortcuts, storage and extra/undo. It leaves out extra/zoomable, since a drag on the mold is a stroke of the brush, and extra/data_table, since the ledger is two sums and not a table of rows, and the hollows are a few buttons in a fixed order. The timeline is the browser's own slider, as widgets/range_slider is for two thumbs. The patterns are buttons and not tabs, because pressing the current one resets it. The verdict stays in view, so it isn't a toast, and nor is the note that her drawing can't be read or saved. Labels aren't widgets/floating panels, which keep inside the window but not inside the picture or off each other.
