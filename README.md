# Casting Without Hollows

Metal shrinks as it freezes, so a casting has to freeze toward a feeder, which is a reservoir of spare liquid. This is a cross section of a sand mold, drawn in the browser by WebGPU. Grains grow in from the walls and crowd each other out, and motes stream along the paths that feed them. Liquid that's cut off turns crimson, and a hollow opens in it. When all is solid the section is etched, and its grains shimmer under a lamp that follows the pointer.

    stet run                  # serves it at http://127.0.0.1:8080
    stet prove                # proves the rules
    stet test                 # runs the tests, some of them in Chromium
    stet run slow/pours.stet  # pours the largest molds and many sets of grains, in six minutes

## What you can do
- Draw a casting under **Your own**, or start from one of five patterns, each of which comes out hollow as it's rigged. **Show a cure** gives one answer. A sound casting is scored by its share of the mold, so try for a smaller feeder.
- Paint feeders, insulation and chills, and pour. Insulation and chills can be added or rubbed out while the metal freezes. Changing the casting or a feeder empties the mold, as does any change once it's solid.
- Erase spares the casting unless the stroke starts on it, or on bare sand that's at most two cells across and two up or down from some of it. So one that starts on a feeder, a chill or insulation always spares it.
- Wind a pour back with the slider under the picture, change the rigging there, and go on. Each hollow is listed with why it starved, and pressing one shows where its path closed.
- Send a mold to someone with **Copy link**.
- Draw with keys: Tab to the mold, move the brush with the arrows, and hold Space.
- Pause, fast forward, or map the order of freezing, in which a closed loop is a hot spot. `?` lists the other keys.
- Do nothing, and the page tours the patterns and their cures. If the tour has replaced your drawing, one Undo brings it back.

## The rules
The mold is 192 by 144 cells, each a millimeter square. Metal is counted in whole drops, and a drop loses a sixteenth of its size as it freezes. A *pocket* is a body of liquid whose cells share sides.

### Painting, pouring and Undo
- Casting covers anything, and Feeder covers anything but casting. Insulate and Chill cover sand and each other, and never metal. Chill's brush is square, and the others are round.
- A stroke that changes the casting or a feeder empties the mold, even if it's undone at once.
- Pause and Fast forward are never both on, and pressing the one that's on goes back to the usual speed. Pouring turns Pause off, and leaves Fast forward as it is.
- Show a cure replaces the whole mold, with any strokes on it, and pours it.
- Undo goes back up to 50 steps. A pour carries on through one that changes only chills and insulation, even if that's the Undo of a cure.
- Pressing a pattern's button empties the mold, and keeps the marks if the pattern and the casting are the same. A change of pattern takes them away even if the casting is the same, cell for cell.

### What scraps a casting
- A pocket that's cut off leaves a *hollow* if its cavities come to 0.5 mm² or more, and otherwise a *pinhole*.
- A casting is scrap if it has a hollow, or if all of its cavities total 1.0 mm² or more. The exact amount decides, so one whose ledger rounds up to 1.0 still passes. Cavity in a feeder never counts.
- She's warned as soon as what's been cut off must scrap it. A hollow takes precedence over "Too many pinholes", both then and in the verdict.
- A pocket is judged as it was when it lost its last feeder. It's counted once however it splits after that, and its one label gives the total. So the dumbbell with no feeder has two cavities and one label, and the flywheel now and then counts four pockets and not five.
- A feeder feeds from any height, since the lesson is about the path.

### What the picture shows
- All of the metal that's judged is shown, and it's shown joined only where it is. That holds in the empty mold, the pour, the etch and the map, on a phone too.
- A wall of sand, insulation or chill shows even if it's one cell thick, and so does one cell of casting or feeder. So that they stand out, thin metal is drawn brighter than it would be, and a thin wall doesn't glow.
- Cells that share a side are drawn as an open joint, and cells that meet only at a corner aren't. The saw line's dashes are drawn only inside a joint, so one that's a cell or two wide has none.
- Curves are smoothed, but never past the middle of a cell.

### What the etch shows
- Every pocket that was cut off is marked. One with a cavity three cells across shows as that cavity. Any other gets a spot of red dye with a white rim, which is larger than life.
- A pinhole's spot is plain red, and has no label. A hollow's is larger, and has a dark middle.
- The spots and the last hollows stay marked while she mends the rigging, for as long as that part of the casting is there.
- A mark is shown only on the casting whose pour left it. Whenever the whole mold is swapped for one whose casting differs, all hollows, spots and chokes go, whether that's by a pattern, a cure, the tour, a link, Your own or Undo. A stroke keeps them, and so does the Undo of one.

### Labels
- Each hollow has a label, inside the picture, with a line to its own pocket. No label covers another. Past twelve, the smallest hollows go without, and the verdict still counts them.
- A label stands above its pocket if it can, and moves to keep off other hollows, chokes, lines and spots. In a tight crowd, a line may still pass under another label.

### The timeline
- A pour's slider runs from the moment that the mold is full to the latest moment reached, and says what share of the metal is solid, rounded down. A *moment* is a sixtieth of a second at the usual speed.
- Moving it pauses the pour and ends the tour. The metal, grains, rigging, ledger, labels and headline are then as they were, with any change that she made at that very moment. Looking back never changes her drawing, what's kept, or Undo.
- Unpausing replays the same pour, with the rigging that she changed along the way, and goes on past the latest moment.
- On the five patterns, any moment appears within half a second. In a longer pour the rigging is shown first and the metal catches up, and a stroke meanwhile counts from the slider's moment.
- It takes at most 200 MB, lasts until the mold is emptied or poured again, and isn't saved.

### Trying again from there
- While she's wound back, a stroke applies to the mold that's shown. If it changes only chills or insulation, later moments are dropped, with the rigging that she changed in them. A stroke that changes nothing drops nothing.
- Undo brings back her latest mold as it was before her last change. It acts from the moment shown, drops later moments, and never brings them back.
- Within one moment, only the net change to the chills and insulation counts. If she puts them back as they were, by Undo or by a brush, the pour goes on exactly as if she hadn't touched them, though later moments are still dropped. Whatever stays for even one moment goes in cold, as does the sand that replaces it later.
- Changing the casting or a feeder empties the mold, as does any change at the solid end. The marks that stay are those of the latest moment reached.
- **Pour again** uses her latest mold, with new grains.

### Why each hollow starved
- The labeled hollows of the latest moment reached are listed in the order that they were cut off, the larger first on a tie. An entry gives the size, the percentage of metal that was solid then, rounded down, and a cause with advice.
- The cause is "Never touched a feeder" if it was cut off from the start. It's "Its path closed" if the feeders that it was last joined to still held, anywhere in them, enough liquid to fill the hollow, and otherwise "Its feeder ran short". A feeder is a body of feeder cells that share sides, and its liquid is measured just after the cut, at its size as a liquid.
- In the last two cases it has a *choke*: a cell beside the pocket, on its last liquid path to a feeder or in that feeder, which lost its last liquid as the pocket was cut off. That's marked with a blue diamond, and tagged with its entry's number. While she's wound back, a later choke may lie over a label.
- Pressing an entry winds to the last moment when that pocket was fed, or to the start if it never was, and rings its choke.
- A choke stays marked while she mends the rigging, for as long as that part of the casting is there. One that's in a feeder goes with the casting beside it, so it outlasts that feeder.

### Her drawing
- The browser keeps the mold as it last stood under **Your own**, with its rigging. It doesn't keep the pour, or changes to the five patterns.
- It changes only by her own strokes, Clear or Undo, and is saved as each of those ends. The tour, the other patterns and links never change it, and nor does opening or closing a tab.
- **Your own** brings it back, unpoured. **Clear** is offered only there, and blanks it in one step that Undo takes back.
- With two tabs open, the later change is the one that's kept, as a whole mold. A tab goes on showing its own until she presses Your own there, or comes back to it by Undo. A stroke that changes nothing saves nothing.
- When a stroke, Clear or Undo replaces a drawing that another tab has kept since this one last changed it, the next Undo puts that drawing on the bench, and keeps it again. Further Undos go back through this tab's own steps. That holds too if she has only looked at the other's drawing, by Your own, and then pressed Undo.
- If what's kept can't be read, Your own opens blank. If the browser won't save, the drawing lasts until a reload. The page says so in either case.

### Links
- **Copy link** copies a link to her latest mold, the one that Pour would use, with all of its rigging. It holds the whole mold, and not the pour or its grains. The page says "Link copied", or if the browser refuses, shows the link to copy by hand.
- The button is disabled while there's no casting. It ends the tour, and leaves the pour alone.
- Opening a link, in a new tab or an open one, puts that mold on the bench, unpoured, with no marks and no tour. If it replaces her own work, one Undo brings that back.
- A mold that was made from one of the five patterns opens with its lesson and Show a cure. One that was made under Your own has neither.
- **A link's mold never becomes her drawing,** even if it was made under Your own and she draws on it. As with a pattern, her changes to it aren't kept, unless she copies a new link.
- The address keeps the link, so that a reload opens it again, until she draws, pours or otherwise works the bench. Pasting it again then starts it afresh.
- If anything else follows the address's `#`, such as a link that's been cut short, the page says "That link couldn't be read", and carries on as it would without it.

**The form of a link is fixed,** since links get kept in lesson notes. It's the page's address, then `#mold=`, and then these bytes in URL-safe base64, with no padding. For the five patterns and their cures, that's under 2,000 characters.

| Bytes | |
|-|-|
| 4 | The CRC-32 of all the rest, high byte first |
| 1 | The pattern: 0 for Your own, and 1 to 5 for the dumbbell, ingot, anvil, bell and flywheel |
| The rest | The cells, in rows from the top, with a byte for each run of 1 to 51 that are alike. It's 51 × material + length − 1, where 0 to 4 are sand, insulation, chill, feeder and casting. A run may go on into the next row |

### Proved
These hold for any mold, any grains and any change to the rigging. A *tick* is one step of the freezing, and a moment has one to eight of them. A cell is *wet* while it holds any liquid.

Of the metal, in melt.stet and pockets.stet:
- Metal poured always equals solid plus liquid, and the cavities always add up to exactly the shrinkage.
- The pockets that are tracked are exactly the connected bodies of liquid. None is missed, split in two, joined to another or listed twice.
- Metal moves only along a continuous liquid path. Take any set of cells with no such path across its border, such as a pocket that's cut off. It neither gains nor loses metal, its cavities grow by exactly its own shrinkage, and it's never joined to other liquid again. Paths are judged at the start of each tick, so one that closes during a tick still feeds for the rest of it.
- No cavity opens in a sound cell of the casting while its pocket still has liquid in a feeder.
- A wet cell that the heat and grains have picked to freeze gains solid, unless it's drained dry first. No other cell does.

Of the record of what's been cut off, in feeding.stet and casting.stet:
- After each tick, a pocket is flagged as cut off just when it has no feeder. Bodies of metal that don't touch are never put down as one pocket.
- When a pocket is cut off, the size of its cavity is foretold. That's never revised, and is exactly what it has once it's frozen.
- The casting has no other cavity. When it's solid, its cavities add up to what was foretold.

Of what she's told and shown, in report.stet, foundry.stet, spots.stet, labels.stet and page/words.stet:
- Each figure in the ledger is the true count from the cells, so they add up before they're rounded for the page.
- Once the mold has filled, the report lists each hollow once, and no pinhole. It has the total of that pocket's cavities, and knows whether it has frozen.
- Each of those is given room for a label, up to twelve, and only the smallest go without. No two labels' rooms overlap. That each is inside the picture is checked on every call.
- In a solid casting, every pocket that was cut off has a cavity three cells across, or else a spot of the right kind on one of its own cells. No spot is put on sound metal or on a feeder.
- While it freezes, she's told "Fed so far" just until the first pocket is cut off, however small that is.
- She's warned just when a hollow has been cut off, or the pinholes that have been must total 1.0 mm². If there are hollows, she's told how many, and otherwise that there are too many pinholes.
- A solid casting is "Scrap" just when it has a hollow or 1.0 mm² of cavity in all, and is plain "Sound" just when it has no cavity at all. None passes while any metal is liquid, with a cell of the casting that's half empty, or with 1.0 mm² of cavity in it.

Of winding back, in timeline.stet and foundry.stet:
- Once the metal has caught up with the slider, it's exactly as it was at that moment, with its heat, grains and rigging. Winding and replaying change no moment, and a pour that has ended gets no other end unless she changes it.
- A change to the rigging drops the later moments, and leaves each earlier one as it was. In its own moment, it changes nothing of the metal but its heat.
- A pocket that's cut off at one moment is cut off at every later one, with the same cavity foretold, whatever she does between.
- Winding never changes her mold, her drawing or Undo, or flags anything to be saved.

Of why a hollow starved, in causes.stet, casting.stet and entries.stet:
- A hollow that's cut off from the start gets the cause "Never touched a feeder". Any other has a choke, which touches it, and lost its last liquid in the tick that cut it off. Until then, liquid led from the choke to a feeder without passing through the hollow. That such a cell is found is checked on every call.
- The amount of metal that was solid when a hollow was cut off is recorded truly. That, its cause and its choke are never revised.
- Up to twelve hollows are listed, once each, and only the smallest are left out. Each has its own size and cause. They're sorted by the time that's recorded for each cut, the larger first on a tie. That this time is right is only tested, and so is the choice between "Its path closed" and "Its feeder ran short".

Of her drawing, in foundry.stet and kept.stet:
- Apart from taking in what the browser has kept, it changes only under Your own, by a stroke, Clear or Undo. If it does change in one of those ways, it's flagged to be saved, and nothing else flags it. **That each stroke reaches her drawing, and that Undo brings back the right one, are only tested.**
- Your own puts it on the bench, unpoured.
- The letters that it's saved as read back as the same mold, cell for cell.

Of the marks that stay in an empty mold, in foundry.stet:
- Anything that changes the casting leaves no pour and no marks, unless it's a stroke or the Undo of one. **Telling which kind an Undo is, and which marks a stroke keeps, are only tested.**

Of links, in link.stet, mold.stet and foundry.stet:
- The text of a link reads back as her latest mold, cell for cell. It has the same pattern if that was one of the five, and otherwise none. A link is made whenever there's a casting, and never without one.
- Reading any text comes to an end, without a panic. If it gives a mold, that fills the grid, has the rim of sand that no brush can paint, and isn't taken for her own drawing.
- Opening it puts that mold on the bench, unpoured and unmarked. Text that can't be read leaves the mold, the pour and Undo alone.

Of the end of a pour, in casting.stet:
- A tick never runs for ever, and no cell ever gains liquid. Whatever the grains have done, a wet cell loses some in each tick that finds it at 890 °C or below. So a pour ends if its mold cools, and **the cooling is only tested**.

It's also proved that painting a chill or insulation never changes the shape of the casting or a feeder, and that a mold with no casting is never poured.

The proofs stop at the report's figures, the verdict's headline and the lists of labels, spots and entries. They don't cover the controls or the picture. Nor do they cover the browser's storage, address and clipboard, so it's only tested that her drawing is really saved, and that Copy link copies the latest link.

Except in reading a link, the proofs don't rule out a panic: indexes, sums and the sizes of lists are **checked at run time** wherever the compiler couldn't prove them safe.

### Only tested
- How heat flows and grains grow, and so which cells are due to freeze, and which of a pocket's liquid drains first.
- That a pour does end. The tests pour generated drawings about 50 mm across while changing their rigging, and metal that's one cell thick. slow/pours.stet pours blocks that nearly fill the grid, deep in insulation, which take up to about two minutes at the page's usual speed.
- That each pour has different grains, and that each pattern leaves hollows and each cure doesn't. The tests try three sets of grains for each, and slow/pours.stet another 24 on each run. The closest is the flywheel's cure, whose pinholes come to about 0.4 mm² in all. A fan of thin bars is poured too, and has to be scrap every time.
- That the metal that's judged is in the mold that's drawn, and that a label's line ends on a cavity of its own pocket.
- That a label's words fit in its room, and that it keeps off hollows, chokes, lines and spots.
- Whether a path closed or a feeder ran short, which is compared with a slow model on generated molds. Also the percentages, the moment that an entry winds to, that the list is of the latest moment, and the chokes' diamonds and tags.
- What a stroke or Undo does to the mold while she's wound back, and which changes empty it. That only a moment's net change counts. Generated runs of winding and rigging are compared with a pour that was never wound, and that's given only the mold that each moment ended with.
- The slider, and that a block deep in insulation stays under 200 MB. **Speed was only measured by hand,** in Chromium with the GPU's drawing turned off. A moment of a pattern took at most 0.07 s to appear, and one of the longest pours 1.2 s, with no frame over 0.06 s. All of the foundry's memory came to 155 MB.
- Saving her drawing and reading it back, with two tabs, with storage that's full, and with text that can't be read. Generated turns in two tabs check that one Undo brings back a kept drawing that a change has replaced.
- That a damaged link is noticed. The tests cut one short at every length, and change, drop or add a character at every place. Other damage has about one chance in four billion of passing the checksum.
- That links have the form above, and their length. A pattern's or a cure's has at most 1,520 characters after the `#`, and the busiest mold's has about 34,000.
- Copy link, its notices, the address, and ending the tour. That the link to copy by hand comes up selected was only checked by hand.
- That the picture hides nothing. Tests read back thin walls and lone cells in all four views in a window 360 wide, and a pour of random cells. Generated patches of cells check that each is on its own side of the outline.
- The tools and keys, Undo, the marks of the last hollows and pinholes, the rest of the page's text, and the picture. Tests look in it for each material, the stream and its sparks, fed and starved liquid, motes, dendrites, etched grains and their shimmer, cavities, dye, spots and the map. A cavity is drawn with ragged walls, so its size on the screen is only roughly its true one.

It has been run only on Chromium's software GPU, so its frame rate on a real one hasn't been measured.

## Known limits
- If she pauses at the solid end before the etch has run, pinholes have no spots until she unpauses.
- A window of 320 by 256 has no picture, and at 568 by 320 the timeline is very short.
- Following the advice for a feeder that hangs below the casting can enlarge the hollow.
- A reload after Pour loses a link's mold, and a link that's cut just after its `#` gets no notice.
- Unlike in a real foundry, a long thin plate can pass when fed from one end, and so can a feeder that's buried in the casting.

## Where the brief was silent
- A feeder drains from the top, so one that hangs below the casting empties at the joint and cuts itself off, the sooner the narrower that joint is. Under a 24 mm block, which shrinks by 36 mm², a feeder 8 mm wide leaves 28 mm² hollow, and one as wide as the block leaves only 1.1. Under a 12 mm block, that same feeder leaves only pinholes.
- A link that was made under Your own doesn't open there, where one stroke would replace the drawing that this browser keeps. So a teacher can try a class's molds without losing hers, but nobody can move a drawing into another browser's Your own.
- The mold is full from the first moment, even in parts that don't touch. The ladle is only for show.
- The numbers for heat are chosen to make a lesson of half a minute, and aren't a real alloy's. Time speeds up as a pour goes on.

## The code
It's all in site/src, but for the slow check.

| | |
|-|-|
| cell, pockets, melt | The rules, in whole numbers. changes and regions have the terms and lemmas for their proofs |
| heat, grains, feeding, casting | One pour: where it freezes, and what has been cut off |
| causes | Why a hollow starved, and its choke |
| timeline | A pour's moments, which are played again from a few copies |
| report | The ledger and the list of hollows, and what it means for them to be true |
| entries | The list of why each hollow starved |
| labels, spots, tags | Where the labels, the spots of dye and the chokes' numbers go |
| grid, shapes, mold, drafting, patterns | The mold, and drawing on it |
| kept | Her drawing as it's saved. saved/, at the top, records that layout |
| link | A mold as the text of a link |
| foundry | Ties those together, and runs as Wasm. It gives the page a report, and samples, currents and a ladle to draw |
| draw/ | The shaders. Start with scene. outline decides where each material's edge is drawn |
| app, page/, tour | The page |

The page uses Stet's look, icons, tooltips, toasts, dialog, shortcuts, storage and extra/undo. It leaves out extra/zoomable, since a drag on the mold is a stroke of the brush, and extra/data_table, since the ledger is two sums and not a table of rows, and the hollows are a few buttons in a fixed order. The timeline is the browser's own slider, as widgets/range_slider is for two thumbs. The patterns are buttons and not tabs, because pressing the current one resets it. The verdict stays in view, so it isn't a toast, and nor is the note that her drawing can't be read or saved. Labels aren't widgets/floating panels, which keep inside the window but not inside the picture or off each other.
