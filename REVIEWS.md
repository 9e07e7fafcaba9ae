# Reviews

## 2027-01-08, at 5867de0

One small bug, in printing. I found no wrong stamp, shading or loading list, and no work lost without a warning.

### What I tried

All of it was on the built page, in Chromium 156. I had no printer, real phone or other browser.

- **The rules.** 5,250 random steps (ticks, Undo, adding, removing, reloading) and 425 climbers' copies matched a separate model in their stamps, notices, shadings, items and reasons.
- **Printing.** Chromium's real print dialog, with a change of layout, cancelling and printing again. Double presses and keys. PDFs with up to 69 lines of notes, and of twelve trees with everything beneath every side.
- **Scrolling.** Twelve trees at six sizes of desk, in a narrow window and at two sizes of phone.
- **Saving.** Two tabs, a frozen tab, full storage, no signal, a killed browser, odd text, eight hand-edits to a job, and a book cut short. After the kill the page opened on No. 0001, with the latest job whole under Jobs.
- **Size.** A keystroke took 18 ms with 200 jobs saved, 55 ms with 1,000 and 230 ms with 4,000.

### Bug: a sheet that nearly fills its last side prints an extra one, and a side is left with no foot

**The right answer.** Every printed side has its foot. The ticket says that "the foot of each printed page has 'T2' after the job's number", and README.md says so too, and that each page of a long sheet has the job's number and stamp. A sheet that fits on one side should take one.

**Inputs,** all on A4:

1. Press Example, and fill the browser's storage. At Wires tick "Yes, there are wires" and "Power". The form says to print the sheet. Leave "Your changes couldn't be saved on this device" showing, and press Print. **It takes two sides. The first has the whole sheet but no foot, and the second has only the foot and the page count.** I saw this in the real dialog and as a PDF. After Dismiss it takes one side, with its foot. "Print T2" does the same on a page of about that length.
2. Make the ticket's beech and apple, and fill the storage. At T2's Wires tick "Yes, there are wires", "Power" and "To the west". Add a third tree with the example's answers, and print to PDF with that notice showing. **There's a third side with only its page count: no job number and no hold.** With room in storage it takes two sides.
3. With room in storage, make the beech and the apple, tick "I can't be sure" at T2's Wires, and write five short lines of notes. Press "Print T1", and print to PDF as test/long_sheet.mjs does. **The first side has no foot, and the second has only the foot and the page count.** This one depends on a few pixels of height: in the real dialog the same job had its foot on the first of two sides.

The harm is small. No item was lost, and each side that had kit on it still showed the job's number and its hold somewhere.

### For the owner to decide

These are gaps that README.md names, or choices that look deliberate. I tried each.

1. **A tree's page can miss wires that were ticked after its button was pressed.** Press "Print T1" in a browser that doesn't start the print (I stood in for one). Tick "Yes, there are wires" in a second tab. Back in the first, the screen says "On hold", but the browser's menu prints T1's page as "Ready to load", unless the page is clicked or typed on first. Should a new hold cancel a waiting page?
2. **Making room from a second tab strands the first tab's work.** With storage full, tick wires at T2. Open a second tab, and delete an old job there. The first tab stays "Not saved" although there's now room, and the saved job is still "Ready to load". Deleting the old job in the first tab does save it. Should the warning say so?
3. **A tree's page can say "Ready to load, survey complete" on a job that isn't.** Add a T3 with just its work and "None, I've looked all round". The whole sheet is "Unfinished", and T1's page is "Ready to load". The ticket asks for this, but also wants nobody to load the truck from that page. Should its stamp use other words?
4. **Wires at T2 hold T1's page,** which is README.md's open question. It does as README.md says, and I'd keep it.
5. **"Print T2" gives the whole sheet, marked "Crew copy", if the browser says too early that printing is over** (I stood in for one). Desktop Chromium doesn't. Try it once on the crew's phones.
6. **A yes can remove a newer tree with the same number.** Add T2, and leave "Remove T2?" open in a second tab. In the first, press Undo, add a tree again and start to survey it. Remove in the second tab takes that new T2.

## 2027-01-08, a second look, at 41b8a27

One small bug, in the tree's name. I found no wrong stamp, shading or loading list, and no lost answer. The code is as the first review found it, so its bug and its six points still stand.

### What I tried

I used the built page in Chromium, where the first review hadn't looked. Phones were emulated, and I had no screen reader or other browser.

- **Hands and keys.** 4,920 random clicks, taps, keys and reloads, on a desk and a phone. After each, the form matched the saved job and no other job had changed. Double presses on choices, Next, Open, Remove and Delete ticked nothing else. Also the browser's own undo, and leaving a field with a word half composed.
- **Jobs.** Sixty jobs with numbers up to 10001: sorting by each column, searching with accents and curly apostrophes, and deleting the whole last page.
- **The browser's settings.** Storage blocked altogether, dark mode, high contrast, large text, and six time zones, three of them near midnight.
- **A poor signal.** The page opened on its job in about three seconds or less from a server that hung, stopped halfway, dropped the line, or gave an error or a wifi sign-in page.
- **Leaving and coming back.** Back, after another tab had ticked wires. Killing the browser after a tick, a deletion and a new job. Each change survived, but see point 1.

### Bug: the browser's undo and redo write one job's tree name into another job

**The right answer.** What was typed on one job stays on that job. These keys should bring back only what was typed on the open one, as they already do between two trees, and in the customer's name.

**Inputs,** on a desk, each starting with an empty book:

1. Press Example and then New job, and type "Oak by gate" in "Which tree". Under Jobs, open No. 0002. Click in "Which tree", and press Ctrl+Z, which seems to do nothing, and then Ctrl+Y. The name should still be "Copper beech on the corner". **The sheet reads "Copper beech on the cornerOak by gateOak by gate", and that's saved.** The page's Undo is greyed out.
2. Type "Oak" in "Which tree". Press New job, and type "Ash" there. Press Ctrl+Z once too often, so twice, and then Ctrl+Y. The name should be "Ash". **It's "OakOak".**

The harm is small. The wrong name is in plain sight and can be typed over, and the job that it came from keeps its own.

### For the owner to decide

1. **After a crash, the page can open on the previous customer's job without a word.** Press Example, and type in its Details. A few seconds later press New job, tick "Yes, there are wires", and kill the browser. The page opens on No. 0002, "Ready to load", and stays there after a reload. No. 0003 is whole under Jobs, and on hold. I saw this with a kill 15 and 40 seconds after New job, but not after 75 seconds or an ordinary quit, when it opens on No. 0003. The first review saw it on a blank sheet. On a finished one, a surveyor who carries on would be changing the wrong job. Should the page go to the recovered job, or say that there is one?
2. **Should the form fit a 320-pixel phone, and large text?** At that width the right end of "See the sheet" and "Skip to T2 Work" is cut off by the form's edge. At 375 pixels with text at 150%, Print is mostly off the screen and the page scrolls sideways. The ticket only asks for 375 by 667.
