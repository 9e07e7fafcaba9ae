# Where the Branches Land

A tree surgeon's site survey. Say what work is wanted, walk round each tree ticking what lies beneath each side, look up for wires, and note the way in. A carbon-copy job sheet fills in as you go, with a plan of each crown shaded where wood may drop or must be lowered, and one loading list that gives the reason for each item.

To try it, press **Example**, go to **North**, and tick **Open lawn**. The plywood comes off the list, and the lowering rope stays for the fence on the east side. **Add tree** puts another tree on the job, **Undo** takes a change back, **Print** prints the sheet alone, **Print T2** prints that tree's page for its climber, and **Jobs** lists the surveys that are saved in this browser. Nothing is sent anywhere.

The questions and the kit are the practice of Rook & Rowan, a made-up firm. They aren't an industry standard or a risk assessment.

It's written in Stet, whose pages are experimental. These commands need Node 22.15 or later, and some tests need Chromium.

    stet run --watch       # serves the page
    stet test --scripts    # runs the tests, and the scripts in test/
    stet prove             # proves the claims
    stet release           # writes the site to site/dist

## Limits

The owner has settled these, and the choices under "Where the brief was silent" and "Where the ticket for several trees was silent".

- **The date is that of the first tick,** even one that was undone, and can't be changed.
- **There's no backup file.** Clearing the browser's data loses every job.
- **A stored job with no survey is "Can't be read",** since it has no tree.
- **Two tabs that save at the same instant may lose one change.**
- **An older page needn't read what this one saves.** It takes a book with two kinds of wire on a job, or with a damaged job, for a broken one. The page from before there were several trees lists a job that has had a second tree as "Can't be read", and keeps it.
- **A hold at any tree is on every tree's page.**
- **A finished tree's page may say "Ready to load" while another tree is unfinished,** since the truck is loaded from the crew copy.
- **When storage is full, room has to be made from the tab that has the unsaved work.**
- **The form is made for a phone at least 375 pixels wide,** with text of the ordinary size.
- **Printing a tree's page should be tried on the crew's phones.**
- **On a phone, the later-job notice can cover the note of a change and "Not saved"** until it's dismissed.
- **A very long sheet's last side may have only the small print and its foot.**
- **A reload after the whole book breaks may also say that the open job "was deleted".**

## The rules

### Several trees

- A job has one to twelve trees, each with its own name, work, sides and wires. Access, the date and the other details are the job's.
- A new tree gets the next number that the job has never used, and keeps it. Only undoing the adding frees that number. Removing a tree asks first, and the only tree can't be removed.
- A yes removes the tree only if its name and answers are as they were when the question was asked. If they differ, nothing is removed, and the page says "T2 has changed, so it wasn't removed."
- Undo takes back an answer, an adding or a removal, and shows where that happened.
- The walk goes round each tree in number order, and then to Access. It ends by offering the first unfinished stop.
- The sheet has a block for each tree, which is never split in print, and one loading list, with its reasons grouped by tree. A job whose only tree is T1 has no blocks, and no tree numbers on its sheet or in the note of a change.
- On a desk, when the form moves to another tree, the sheet scrolls to show that tree's plan beside it. Where the form would scroll away too, as on a phone, the page stays put.
- No line of the loading list ends on a tree's number.
- The whole sheet has one stamp, which is the gravest that any tree or Access earns. Wires, doubt or no look at one tree holds the whole job.
- Nothing that's done to one tree, in any tab, changes another, or takes off kit that another needs.
- A job that was saved before there were several trees opens as T1. No job opens with a tree missing.

### A climber's copy

- On a job with two or more trees, each block has a button such as "Print T2", which is never printed. It prints the sheet as it would read if that were the job's only tree, apart from a hold.
- **A job that's on hold is on hold on every tree's page,** with the same stamp and the same "Held by" as the whole sheet. Otherwise the stamp and notices are those that the tree and Access earn.
- The page lists everything that the tree and Access need, and nothing that only another tree needs.
- The tree keeps its number in its block, the reasons and the notices, even if it's T1. The page says "Climber's copy, T2" in place of "Crew copy", and each printed page's foot has "T2" after the job's number.
- **Print** and the browser's own command give the whole sheet, also after a tree's page was printed or cancelled.
- Printing changes nothing in any job, and leaves the form and Undo as they were. The screen keeps the whole sheet.
- **Nothing prints as "Ready to load" while the screen shows that job on hold.** A tree's page is drawn from the job on the screen. If that job changes or is deleted while the page is waiting to be printed, the page is given up, and the browser's command prints the whole sheet. If a browser never starts the print, it's also given up at the next click or key.

### Printed sides

- **Every printed side has its foot, with the job's number and its stamp,** whatever the sheet's length. None has only a foot or a page count.
- So that a gap in the notes can't fill a side, the sheet shows no more than twenty blank lines in a row. The notes are saved as they were typed.
- A notice or a dialog on the screen changes nothing on paper.

### A later job

- When a later job turns up that this tab didn't start, after a crash or from another tab, the tab stays on its job and says "No. 0003 is a later job than this one." **Open it** opens that job. Of several, it names the latest.
- The notice is in sight on a phone too, and is never printed. It stays, even through a reload, until it's dismissed, a job is opened or started, or that job is deleted. If several had turned up and the latest is deleted, it names the latest that's left.
- Opening an old job brings no notice, and nor does a job that can't be read.

### Typing

- **What's typed or agreed to reaches only the job and the tree that it was meant for.** In every field, Ctrl+Z and Ctrl+Y bring back only what was typed in that field of the open job.
- When another tab writes in a field, those keys forget what was typed there before.
- A tick or a name goes to its tree by number. So if a tab never heard that T2's adding was undone and another T2 added, its next tick or letter lands on the new one, which it then shows.

### Proved

These hold for every possible job, in the code that works out the sheet and keeps the book of saved jobs. The next section says what they leave out.

Questions, at each tree:

- **Open lawn ends the questions for its side.** A greenhouse brings up lowering and an anchor, and a pavement puts barriers and a lookout on the list.
- **Each question is asked just when the firm's practice says,** and has something to tick. For example, the stump is only asked about for a tree that's coming down, and the anchor where wood has to be lowered.
- **Changing an answer removes what depended on it, and nothing else.** Another answer stays unless it contradicts the new one or its question is no longer asked. The other sides keep their answers and their kit.
- **A question takes one answer at a time,** with four exceptions: kinds of pruning, things beneath a side other than lawn, kinds of wire, and the sides that wires pass.
- **Ticking or unticking a kind of wire changes no other answer.**

Shadings, at each tree:

- **A side reads "Wires: do not cut" exactly when it's ticked as one that wires pass,** whatever lies beneath it. The next three rules are for sides with no such tick.
- **An unanswered side is never clear.** With no answers it's "not surveyed", and while any of its questions is open it's either that or "must be lowered".
- **Wood is lowered over a greenhouse, a roof or a pond.** Over beds, a fence, cars, next door, a pavement or a road, it drops only once an answer says that the way will be clear. Over next door, a pavement or a road it also waits for a lookout's call.
- **No side is shaded more strictly than that.** Any other finished side may drop.

The loading list:

- **It has just what the firm's table of kit gives for the answers.** Each item is there once, with every answer that calls for it, and that answer's tree.
- **A side that's lowered brings a rope, and one that drops on a call brings a lookout.** Wires over that side take neither off.
- **Climbing kits go with** an anchor in a nearby tree, a speedline or long ropes. **Cones go with** a road or a crane, and traffic management with a busy road or a crane.
- **Whoever owns a line is to be rung:** the electricity network for power or "Can't tell", and the phone company for a phone line.
- **The note of a change is true to the list.** "Added" has just what came onto it, and "Taken off" just what left it. "Kept" has just the items that lost one reason but still have an earlier one, each with the reasons that remain or the trees that now need it.

The stamp:

- **Wires, or doubt about them, always put the job on hold.** Only "None, I've looked all round", at every tree, lifts the hold. The hold names just the trees without that answer. Wires come first on the stamp, then doubt, and then not having looked.
- **A job is "Ready to load" exactly when** it isn't on hold, no question is open, and its kit fits the way in. A tree with wood to lower then has an anchor strop, a platform or a crane.
- **Any other job that isn't on hold** says "Check access" if its kit doesn't fit, and otherwise "Unfinished".
- **Only two things count as not fitting:** the platform through a side gate or the house, and the stump grinder through the house.

Several trees:

- **A job has one to twelve trees.** Adding is only refused at twelve, and gives a blank tree under the next number. Removing frees no number.
- **A tree is removed just when its name and answers are those that were asked about,** and it isn't the last one left. Otherwise nothing changes, so a yes can't lift a hold for wires that were ticked at that tree meanwhile. Remembering the tree as it was asked about is only tested.
- **Work on one tree spares the others.** When a tree is answered, named, added or removed, every other keeps its name, answers and shading, and its kit stays on the list.
- **Going back to an earlier state, as Undo does, restores its trees and answers.** A tree that's still there keeps its present name.
- **A tree's page lists just what that tree and Access call for,** with all of their reasons and no other tree's.
- **A hold on the job is on every tree's page.** Otherwise the page's stamp goes by that tree and Access alone, so it can say "Ready to load" while another tree is unfinished.

Saved jobs:

- **Starting, changing or deleting a job leaves the others as they were,** damaged ones too. A changed job gets just the change that was asked for.
- **A new job is the latest in the book, under an unused number.** The exception is a second press of New job or Example in one tab, which reuses the latest sheet if it hasn't changed.
- **A damaged job takes no other with it.** Once the book is split into its jobs, each is read by itself, and the text of one that can't be read is kept.
- **A job from before there were several trees loses no answer** when its answers are shared out between T1 and Access.
- **Only seven small functions in pad.stet can save.** The compiler refuses a save from anywhere else.
- **Deleting a job or removing a tree needs a yes in a dialog.** Undoing the adding of a tree doesn't ask.
- **Printing saves nothing.** This is proved only of the step that hands a page to the browser.

### Where the proofs stop

- **They cover what's worked out, and not the page round it.** It's only tested that a click, a print button or a dialog's yes reaches the right job and tree, and that the screen and the paper show what was worked out.
- **They don't stop a button from making the wrong change to the open job.** A slip could drop a tree without asking, or have a print button change the job, and every proof would pass. Only tests guard against that, and check that each of the seven saving functions does just its own task.
- **They don't check wording,** apart from "Wires: do not cut", "On hold" and "Ready to load".
- **The table of kit is mostly only tested,** against a second copy. What's proved of it is that the items named above are sent when those rules say.
- **They can't say that the firm's practice is sound.** It's written out a second time in practice.stet, which only catches a slip in one of the two.
- **Reading and writing the stored text is only tested.** That includes splitting a book into its jobs, telling a sound job from a damaged one, and carrying over an older job's details.
- **Also only tested:** the order of the walk, the blocks and an item's reasons; which state Undo goes back to; and that printing leaves the form, Undo and the whole sheet as they were.
- The proofs about saving and dialogs rest on Stet's experimental model of a page.

### Checked as the page runs

- A saved job is damaged if it has an answer to a question that isn't asked, two answers that contradict each other, or a value of the wrong kind. That goes for each of its trees. It's also damaged if it has no tree or more than twelve, a tree's number twice or one that hasn't been given out, or if a survey is missing. A date, detail or name that is simply missing reads as blank. Jobs lists a damaged job by its number as "Can't be read", and it can only be deleted. Until then its text is kept, and its number is never used again. If no job can be read, there's a blank sheet under a new number.
- The book itself is broken if it isn't well-formed JSON with numbered jobs, or has no job, a number twice, or a number that hasn't been given out yet.
- The page may only load from its own site. The build also refuses code that uses Http.

### Only tested

| What | How |
|-|-|
| The form and the sheet | Every choice is ticked, and the questions, each side's verdict, the stamp and the loading list are compared with the proved values. The wording, the note of a change and the picture are checked on examples. |
| The plan's shadings | test/ink.mjs reads each shading on each side from pixels, on a desk's screen, a phone and paper, and four of them on a climber's copy. It also checks that each text on those sheets leaves a mark. |
| Printing | With each stamp, the print styles keep every word of the sheet, and the example fits on A4. No dialog or warning of the page's is printed. test/long_sheet.mjs prints long sheets to PDF, and finds every item and note, with the job's number, its stamp and a page count on each page. With twelve trees, it finds each block whole on one page. test/feet.mjs finds, to the pixel, where four sheets gain a side, checks the feet at heights around that, and compares the paper with and without a notice or a dialog. A real printer isn't tested. |
| A climber's copy | Examples read back what's on paper, and the whole sheet after it. While a page waits, another tab makes ten kinds of change, and the paper is compared with the screen. test/long_sheet.mjs prints one of twelve trees to PDF, on one side and on two, and then the whole sheet. The tests stand in for the print dialog. A browser that says printing is over before it has read the page would print the whole sheet, marked "Crew copy". |
| Opening with no signal | test/no_signal.mjs stops the server, opens the built page again and loads its pictures. Another test compares the list of kept files with site/public. |
| A browser that won't save | Each kind of change is made with the storage full. It's there after a reload if room was made, and otherwise the page has warned of losing it. |
| Work on one job | The other jobs' stored text is compared after each choice, field and button of the form, each toolbar button, and opening, deleting, searching, reloading and a retried save. Two tabs also take such steps at random. |
| Typing | Ctrl+Z and Ctrl+Y are pressed in each field, after each of seven ways to leave a job or a tree, and after another tab has written there. |
| A later job | test/crash.mjs kills Chromium, or quits it, and opens the page again. Two tabs take random steps, and each one's notice is compared with a model. The notice is measured on a phone. |
| Several trees | Examples cover the walk, adding, removing, Undo, the notices and the note. Two tabs work on trees at random, and the other trees' blocks are compared. A tab that missed a removal or an adding is tried too, and so are seven kinds of change while "Remove T2?" is open. On a phone, each of twelve trees is reached, and a long note is measured. |
| Damaged and older books | Twelve kinds of damage are tried on each of three jobs, in an open tab and after a reload. A broken book is tried both ways too. Sixteen more are tried on the text of a job with two trees. Books that two older versions saved are read back in full, and generated jobs read back as they were written. |
| Scrolling | At four sizes of window, each choice on a side is still in sight once it's ticked. At two sizes of desk, a tree's plan is beside the form after switching, going on, Undo, removing and adding. On a phone the form stays in sight. |
| Line breaks | With twelve trees, test/long_sheet.mjs finds each tree's number in the loading list on the same line as its next word, on a desk, a phone and paper. |
| The rest | Examples cover Undo, saving, two tabs, a tab that missed the other's save, and the phone's layout. |

Chromium is the only real browser that the tests use.

## Where the brief was silent

- Wires that nobody has looked for count as doubt, so a new sheet starts on hold, in grey. They're asked about once for the whole tree, so that lawn really does end a side's questions.
- A side can have several things beneath it, and the strictest decides its shading.
- There's a third shading, "drop on lookout's call", for ground where people may come.
- A removed answer doesn't come back if its question is asked again. Only Undo restores it, and Undo is forgotten at a reload, on opening a job, or when another tab saves.
- While the browser won't save, the form says "Not saved", the page tries again every five seconds, and the browser asks before the tab is closed or reloaded. If another tab saves meanwhile, this one neither shows nor erases that work, and stays unsaved until it's reloaded.
- The price is whatever the surveyor writes. The page doesn't work one out.
- If the book itself is broken, the page says so and starts a fresh book. Stet's storage sets the old text aside at the next save, but the page has no way to bring it back. A tab that was already open keeps its jobs, says that instead, and saves them again at its next change.
- A change to which answer brings up which question needs a plan for the surveys already saved, and `stet check` stops one that could make them unreadable.

## Where the ticket for several trees was silent

- Switching trees keeps the stop, but from Access or Details it opens that tree's Work.
- When a tab's tree is removed, there or in another tab, it goes to the first tree's Work. At Access or Details it stays where it is.
- Undoing an adding goes back to where **Add tree** was pressed. Typing a name isn't a step for Undo, and adding or removing a tree doesn't date the job.
- A tree is unfinished while any of its questions is open. Its name is optional.

## The code

The page is in site/src, with its tests. The scripts in test/ drive the built page in Chromium, and are in JavaScript since Stet's page tests can't read the screen's pixels, print to PDF or kill the browser.

| Files | What they hold |
|-|-|
| questions, kit | The firm's practice, as tables |
| survey, garden, route, loading, verdicts, book | The rules, with their claims |
| promises | The brief's promises, and the harm that must never happen |
| practice | The firm's questions, shadings and stamps, stated again as claims |
| pad | The state, and saving it |
| walk, trees, asking, details, scene, news | The form |
| sheet, plan, loading_list, wording, printing | The sheet, and a climber's copy of it |
| app, job_book, example | The page round them |

A job that has only ever had T1 is stored just as it was before there were several trees, so an older book takes no more room. Any other job is stored as version 2.

It uses Stet's look, icons, tabs, dialog, toasts, undo and data table. The loading list is a plain list and not a data table, since it's a paper checklist that flows in columns, with nothing to sort, search or select.
