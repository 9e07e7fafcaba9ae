# Where the Branches Land

This page is a site survey for a tree surgeon. You walk round each tree in a customer's garden and tick what lies beneath each side, and the crew's job sheet fills in as you go. The sheet has a plan of each crown, shaded where wood may drop or must be lowered, and a loading list that gives the reason for each item. There's no server, so jobs are saved in your browser, and after one visit the page opens with no signal.

The questions and the kit are the practice of Rook & Rowan, a made-up firm. They aren't an industry standard or a risk assessment.

## Start the page

The page is written in Stet, whose pages are experimental. You need `stet` and Node 22.15 or later. Run this in the project's folder, and open http://127.0.0.1:8080.

    stet run --watch

To put the page on a host, run `stet release` and upload site/dist.

## Take a survey

The page opens on a blank sheet. It's stamped "On hold", since nobody has looked for wires yet. The form asks its questions at a row of stops, and **Next** goes on to the following one.

1. At Work, type "Oak" in "Which tree", and tick **Reduce the crown** and **6 to 15m**.
2. At North, tick **Greenhouse**. Two more questions come up, so tick **One person could hold them** and **In this tree**.
3. At East, South and West, tick **Open lawn**.
4. At Wires, tick **None, I've looked all round**.
5. At Access, tick **A drive or wide gate** and **Take it all away**.
6. At Details, type the customer's name, and press **See the sheet**.
7. Press **Print**, which prints the sheet without the form.

The sheet is stamped "Ready to load", and its north side reads "Must be lowered". Its loading list has ten items, such as this one:

    Plywood and blankets
    to cover the glass: greenhouse (north)

Now go back to North and tick **Open lawn**. The plywood and the lowering kit come off the list, and a note under the form says so. **Undo** puts them back.

**Add tree** puts another tree on the job, and **Print T2** then prints the second tree's page for its climber. **New job** starts a blank sheet, **Example** starts a finished one, and **Jobs** lists those that are saved.

## Rules that must always hold

A rule that's called proved holds for every possible job, in the code that works out the sheet and keeps the saved jobs. [What the proofs leave out](#what-the-proofs-leave-out) applies to all of them.

- **Wires, or doubt about them, put the whole job on hold.** Only "None, I've looked all round", at every tree, lifts the hold. This is proved.
- **A job that's on hold is on hold on every tree's page,** with the whole sheet's stamp and its "Held by". The stamp is proved, and "Held by" on that page is only tested.
- **Nothing prints as "Ready to load" while the screen shows that job on hold.** This is only tested.
- **An unanswered side is never clear.** With no answers it's "Not surveyed", and with a question open it's that or "Must be lowered", unless wires pass it. This is proved.
- **Changing an answer removes what depended on it, and nothing else.** Another answer stays unless it contradicts the new one or is no longer asked for. The other sides keep their answers and their kit. This is proved.
- **Work on one tree spares the others.** When a tree is answered, named, added or removed, every other keeps its name, answers and shading, and its kit stays on the list. This is proved. That it holds between tabs is only tested.
- **Starting, changing or deleting a job leaves the others as they were,** even damaged ones. A changed job gets just the change that was asked for. This is proved.
- **Deleting a job or removing a tree needs a yes in a dialog.** This is proved. Undoing the adding of a tree doesn't ask.
- **What's typed or agreed to reaches only the job and the tree that it was meant for.** This is only tested, and has one exception under [Limits](#limits).
- **No job opens with a tree missing.** This is checked each time that a job is read.
- **Every printed side has its foot,** with the job's number and its stamp, and none has only a foot or a page count. This is only tested.
- **A customer's details stay in the browser.** The build refuses code that uses Http, and the page checks as it runs that it only loads from its own site.

## The other rules

### Questions

These are proved:

- Each question is asked just when the firm's practice says, and has something to tick. For example, the stump is only asked about for a tree that's coming down, and the anchor where wood has to be lowered.
- Open lawn ends the questions for its side, and a greenhouse brings up lowering and an anchor. Wires are asked about once for each tree, and not at its sides.
- A question takes one answer, except for kinds of pruning, things beneath a side other than lawn, kinds of wire, and the sides that wires pass.
- Ticking or unticking a kind of wire changes no other answer.
- A removed answer doesn't come back when its question is asked again. Only Undo restores it.

### Shadings

A side can have several things beneath it, and the strictest decides its shading. These are proved:

- A side reads "Wires: do not cut" exactly when it's ticked as one that wires pass, whatever lies beneath it. The next two rules are for the other sides.
- Wood is lowered over a greenhouse, a roof or a pond. Over beds, a fence, cars, next door, a pavement or a road, it drops only once an answer says that the way will be clear. People may come to the last three, so there it drops on a lookout's call.
- Any other finished side may drop.

### The loading list

These are proved:

- The list has just what the firm's table of kit gives for the answers. Each item is there once, with every answer that calls for it and that answer's tree.
- A side that's lowered brings a rope, and one that drops on a call brings a lookout. Wires over that side take neither off. A pavement brings barriers and a lookout.
- Climbing kits go with an anchor in a nearby tree, a speedline or long ropes. Cones go with a road or a crane, and traffic management with a busy road or a crane.
- The electricity network is to be rung for power or "Can't tell", and the phone company for a phone line.
- In the note of a change, "Added" has just what came onto the list, and "Taken off" just what left it. "Kept" has just the items that lost one reason but still have an earlier one, each with the reasons that remain or the trees that now need it.

It's only tested that an item's reasons are grouped by tree, and that no line ends on a tree's number.

### The stamp

The sheet has one stamp, which is the gravest that any tree or Access earns. These are proved:

- A hold names just the trees that cause it. Wires come first on the stamp, then doubt, and then not having looked.
- A job is "Ready to load" exactly when it isn't on hold, no question is open, and its kit fits the way in. A tree with wood to lower then has an anchor strop, a platform or a crane.
- Any other job that isn't on hold says "Check access" if its kit doesn't fit, and otherwise "Unfinished".
- The platform doesn't fit through a side gate or the house, and the stump grinder doesn't fit through the house. Everything else fits.

Nobody has looked for wires on a new sheet, so it starts on hold, with a grey stamp.

### Trees

Each tree has its own work, sides and wires, and an optional name. Access, the date and the other details belong to the job. These are proved:

- A job has one to twelve trees. A new one is blank, and keeps the next number that the job has never used. Removing a tree doesn't free its number.
- A yes removes a tree just when its name and answers are those that were asked about, and it isn't the only one. So a yes can't lift a hold for wires that were ticked at that tree meanwhile.

These are only tested:

- The page remembers the tree as it was asked about, and if it differs, says "T2 has changed, so it wasn't removed."
- The sheet has a block for each tree. A job whose only tree is T1 has no blocks, and no tree numbers on its sheet or in the note of a change.

### The form

These are only tested:

- The walk goes round each tree in number order, and then to Access. It ends by offering the first unfinished stop. A tree is unfinished while any of its questions is open.
- Switching trees keeps the stop, but from Access or Details it opens that tree's Work.
- When a tab's tree is removed, there or in another tab, the form goes to the first tree's Work. At Access or Details it stays where it is.
- On a desk, when the form moves to another tree, the sheet scrolls to show that tree's plan beside it. Where the form would scroll away too, as on a phone, the page stays put.
- In every field, Ctrl+Z and Ctrl+Y bring back only what was typed in that field of the open job. When another tab writes in a field, those keys forget what was typed there before.
- The price is whatever the surveyor writes.

### Undo

It's proved that going back to an earlier state restores its trees and answers, and that a tree which is still there keeps its present name. These are only tested:

- Undo takes back an answer, an adding or a removal, and shows where that happened. Typing isn't one of its steps.
- Undoing an adding frees that tree's number, which nothing else does, and goes back to where **Add tree** was pressed.
- Undo is forgotten at a reload, on opening a job, and when another tab saves.

### Printing

On a job with two or more trees, each block has a button such as **Print T2**. It prints the sheet as it would read if that were the job's only tree, apart from a hold. These are proved:

- A tree's page lists just what that tree and Access call for, with all of their reasons and no other tree's.
- Unless the job is on hold, the page's stamp goes by that tree and Access alone.
- The step that hands a page to the browser saves nothing.

These are only tested:

- A tree's page has the notices that the tree and Access earn. The tree keeps its number in its block, the reasons and the notices, even if it's T1. The page says "Climber's copy, T2" in place of "Crew copy", and each foot has "T2" after the job's number.
- **Print** and the browser's own command give the whole sheet, also after a tree's page was printed or cancelled.
- A tree's page is drawn from the job on the screen. If that job changes or is deleted while the page waits to be printed, the page is given up, and the browser's command prints the whole sheet. If the browser never starts the print, it's given up at the next click or key.
- Printing leaves every job, the form and Undo as they were, and the screen keeps the whole sheet.
- Each side has a page count, and a tree's block is never split between sides. No button is printed, and a notice or a dialog on the screen changes nothing on paper.
- The sheet shows at most twenty blank lines in a row, so that a gap in the notes can't fill a side. The notes are saved as they were typed.

### Saved jobs

The browser keeps the jobs in one book, which all its tabs share. These are proved:

- A new job is the latest in the book, under an unused number. But a second press of **New job** or **Example** in one tab reuses the latest sheet if it hasn't changed.
- Only the seven small functions that app.stet lists can save.

These are only tested:

- While the browser won't save, the form says "Not saved", the page tries again every five seconds, and the browser asks before the tab is closed or reloaded. If another tab saves meanwhile, this one neither shows nor erases that work, and stays unsaved until it's reloaded.
- When a later job turns up, after a crash or from another tab, the tab stays on its job and says "No. 0003 is a later job than this one." **Open it** opens that job. Of several, the notice names the latest that's left.
- That notice is in sight on a phone too. It stays, even through a reload, until it's dismissed, a job is opened or started, or the later jobs are deleted. Opening an old job brings no notice, and nor does a job that can't be read.

### Older, damaged and broken books

A job that has only ever had T1 is stored as version 1, so an older book takes no more room, and such a job opens as T1. Any other job is stored as version 2. These are proved:

- A version 1 job loses no answer when its answers are shared out between T1 and Access.
- When a book is read a job at a time, each is read from its own text alone, and the text of one that can't be read is kept.

These are checked each time that the book is read:

- A job is damaged if it has an answer to a question that isn't asked, two answers that contradict each other, a value of the wrong kind, or a missing survey. It's also damaged if it has no tree or more than twelve, or a tree's number that's there twice or hasn't been given out. A missing date, detail or name just reads as blank.
- The book itself is broken if it isn't well-formed JSON with numbered jobs, or has no job, a number twice, or a number that hasn't been given out.

These are only tested:

- Jobs lists a damaged job as "Can't be read", and it can only be deleted. Its text is kept until then, and its number is never used again. If no job can be read, there's a blank sheet under a new number.
- If the book is broken, the page says so and starts a fresh one. A tab that was already open keeps its jobs, says that instead, and saves them again at its next change.

## Limits

The owner has accepted these limits, and the rules above.

- There's no backup file, so clearing the browser's data loses every job. A broken book's text is set aside at the next save, but the page can't bring it back.
- A reload after the whole book breaks may also say that the open job "was deleted".
- Two tabs that save at the same instant may lose one change.
- A tick or a name goes to its tree by number. So if a frozen tab never heard that T2's adding was undone and another T2 added, its next tick or letter lands on the new one, which it then shows.
- When storage is full, room has to be made from the tab that has the unsaved work.
- An older version of the page needn't read what this one saves. It may take a book with a damaged job, or with two kinds of wire on a job, for a broken one. The version for one tree lists a job that has had a second as "Can't be read", and keeps it.
- A job's date is that of its first tick, even one that was undone, and can't be changed. Adding or removing a tree doesn't date it.
- A finished tree's page may say "Ready to load" while another tree is unfinished, since the truck is loaded from the crew copy.
- A very long sheet's last side may have only the small print and its foot.
- Printing a tree's page should be tried on the crew's phones. A browser that says too early that printing is over would print the whole sheet, marked "Crew copy".
- The form is made for a phone at least 375 pixels wide, with text of the ordinary size.
- On a phone, the later-job notice can cover the note of a change and "Not saved" until it's dismissed.

## What the proofs leave out

- They cover what's worked out, and not the page round it. It's only tested that a click or a yes reaches the right job and tree, and that the screen and the paper show what was worked out.
- They don't stop a button from making the wrong change to the open job, such as dropping a tree without asking. Only tests guard against that, and check that each saving function does just its own task.
- They don't check wording, apart from "Wires: do not cut", "On hold" and "Ready to load".
- They only cover the table of kit for the items that are named above. The rest is tested against a second copy of the table.
- They can't say that the firm's practice is sound. It's written out twice, which only catches a slip in one of the two.
- Reading and writing the stored text is only tested. That includes reading a sound book in one go, splitting a book into its jobs, telling a sound job from a damaged one, and carrying over an older job's details.
- The proofs about saving and dialogs rest on Stet's experimental model of a page.

## Working on the code

A change has to pass both of these commands. The second needs Chromium.

    stet prove --thorough
    stet test --thorough --scripts

The code is in site/src, and each file's tests are beside it under the same name.

| Files | What they hold |
|-|-|
| questions, kit | The firm's practice, as tables |
| survey, garden, route, loading, verdicts, book | The rules, with their claims |
| promises, practice | The rules stated again, for the prover |
| book/stored_forms | Reading and writing the book, with older and damaged jobs |
| pad, and its parts in pad/ | The state: the tab's place, changes, Undo, retrying a save, a broken book and a later job |
| walk, trees, asking, details, scene, news | The form |
| copies, sheet, plan, loading_list, wording, printing | The sheet, and printing it |
| app, job_book, example | The page round them, with the Jobs dialog |
| helpers.tests | The steps and readings that the tests share |

The tests tick every choice and compare the page with the proved values. They also have two tabs take random steps, fill the storage, damage the book, and measure the page at the sizes of phones and desks. The scripts in test/ are in JavaScript, since they do what Stet's page tests can't: ink.mjs reads the shadings from pixels, long_sheet.mjs and feet.mjs print to PDF, crash.mjs kills the browser, and no_signal.mjs stops the server. Chromium is the only real browser that's tested, and neither a print dialog nor a printer is.

Keep each second statement of a rule apart from the code that it checks, or one slip would change both. Those are practice.stet, promises.stet, the spec functions, the table in kit.tests, the `Surveyor` model in pad/later_job.tests, and `stored_jobs` in helpers.tests.

A change to which answer brings up which question needs a plan for the surveys that are already saved, and `stet check` stops one that could make them unreadable.

The page uses Stet's look, icons, tabs, dialog, toasts, undo and data table. The loading list isn't a data table, since it's a paper checklist that flows in columns, with nothing to sort, search or select.
