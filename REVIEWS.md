# Reviews

## 2027-01-08, at 5867de0

One small bug, in printing. I found no wrong stamp, shading or loading list, and no work lost without a warning.

### What I tried

All of it was on the built page, in Chromium 156. I had no printer, real phone or other browser.

- **The rules.** 5,250 random steps (ticks, Undo, adding, removing, reloading) and 425 climbers' copies matched a separate model in their stamps, notices, shadings, items and reasons.
- **Printing.** Chromium's real print dialog, with a change of layout, cancelling and printing again. Double presses and keys. PDFs with up to 69 lines of notes, and of twelve trees with everything beneath every side.
- **Scrolling.** Twelve trees at six sizes of desk, in a narrow window and at two sizes of phone.
- **Saving.** Two tabs, a frozen tab, full storage, no signal, a killed browser, odd text, eight hand-edits to a job, and a book cut short. After the kill the page opened on No. 0001, with the latest job whole under Jobs.
- **Size.** A keystroke took 18 ms with 200 jobs saved, 55 ms with 1,000 and 230 ms with 4,000.

### Bug: a sheet that nearly fills its last side prints an extra one, and a side is left with no foot

**The right answer.** Every printed side has its foot. The ticket says that "the foot of each printed page has 'T2' after the job's number", and README.md says so too, and that each page of a long sheet has the job's number and stamp. A sheet that fits on one side should take one.

**Inputs,** all on A4:

1. Press Example, and fill the browser's storage. At Wires tick "Yes, there are wires" and "Power". The form says to print the sheet. Leave "Your changes couldn't be saved on this device" showing, and press Print. **It takes two sides. The first has the whole sheet but no foot, and the second has only the foot and the page count.** I saw this in the real dialog and as a PDF. After Dismiss it takes one side, with its foot. "Print T2" does the same on a page of about that length.
2. Make the ticket's beech and apple, and fill the storage. At T2's Wires tick "Yes, there are wires", "Power" and "To the west". Add a third tree with the example's answers, and print to PDF with that notice showing. **There's a third side with only its page count: no job number and no hold.** With room in storage it takes two sides.
3. With room in storage, make the beech and the apple, tick "I can't be sure" at T2's Wires, and write five short lines of notes. Press "Print T1", and print to PDF as test/long_sheet.mjs does. **The first side has no foot, and the second has only the foot and the page count.** This one depends on a few pixels of height: in the real dialog the same job had its foot on the first of two sides.

The harm is small. No item was lost, and each side that had kit on it still showed the job's number and its hold somewhere.

### For the owner to decide

These are gaps that README.md names, or choices that look deliberate. I tried each.

1. **A tree's page can miss wires that were ticked after its button was pressed.** Press "Print T1" in a browser that doesn't start the print (I stood in for one). Tick "Yes, there are wires" in a second tab. Back in the first, the screen says "On hold", but the browser's menu prints T1's page as "Ready to load", unless the page is clicked or typed on first. Should a new hold cancel a waiting page?
2. **Making room from a second tab strands the first tab's work.** With storage full, tick wires at T2. Open a second tab, and delete an old job there. The first tab stays "Not saved" although there's now room, and the saved job is still "Ready to load". Deleting the old job in the first tab does save it. Should the warning say so?
3. **A tree's page can say "Ready to load, survey complete" on a job that isn't.** Add a T3 with just its work and "None, I've looked all round". The whole sheet is "Unfinished", and T1's page is "Ready to load". The ticket asks for this, but also wants nobody to load the truck from that page. Should its stamp use other words?
4. **Wires at T2 hold T1's page,** which is README.md's open question. It does as README.md says, and I'd keep it.
5. **"Print T2" gives the whole sheet, marked "Crew copy", if the browser says too early that printing is over** (I stood in for one). Desktop Chromium doesn't. Try it once on the crew's phones.
6. **A yes can remove a newer tree with the same number.** Add T2, and leave "Remove T2?" open in a second tab. In the first, press Undo, add a tree again and start to survey it. Remove in the second tab takes that new T2.
