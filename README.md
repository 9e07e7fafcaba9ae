# Where the Branches Land

A tree surgeon's site survey. Say what work is wanted, walk round the tree ticking what lies beneath each side, look up for wires, and note the way in. A carbon-copy job sheet fills in as you go, with a plan of the crown shaded where wood may drop or must be lowered, and a loading list that gives the reason for each item.

To try it, press **Example**, go to **North**, and tick **Open lawn**. The plywood comes off the list, and the lowering rope stays for the fence on the east side. **Undo** takes an answer back, **Print** prints the sheet alone, and **Jobs** lists the surveys that are saved in this browser. Nothing is sent anywhere.

The questions and the kit are the practice of Rook & Rowan, a made-up firm. They aren't an industry standard or a risk assessment.

It's written in Stet, whose pages are experimental. These commands need Node 22.15 or later, and some tests need Chromium.

    stet run --watch    # serves the page
    stet test           # runs the tests
    stet prove          # proves the claims
    stet release        # writes the site to site/dist

## The rules

These are proved of the code that works out the sheet, for every possible survey.

- **Open lawn ends the questions for its side.** A greenhouse brings up lowering and an anchor, and a pavement puts barriers and a lookout on the list.
- **Changing an answer removes what depended on it.** Any other answer stays exactly when it doesn't contradict the new one and its question is still asked. The other sides keep their answers and their kit.
- **The loading list has just what the answers call for.** Each item is there once, with every answer that calls for it.
- **An unanswered side is never clear.** With no answers it's "not surveyed", and while any of its questions is open it's either that or "must be lowered".
- **Wires, or doubt about them, always put the job on hold.** Only the answer that there are none lifts the hold.
- **Wood isn't dropped on anything that matters.** It's lowered over a greenhouse, a roof or a pond. Over beds, a fence, cars, next door, a pavement or a road, it drops only once an answer says that the way will be clear, and over the last three only on a lookout's call.
- **The crew has what the plan needs:** a rope if any side is lowered, and a lookout if any side drops on a call.
- **"Ready to load" means** that no question is open, that any lowering has an anchor strop, a platform or a crane, and that the platform and the stump grinder can get in if they're listed.
- **Starting or deleting a job leaves the others as they were,** and a new job gets a number that hasn't been used.

The rest is only tested:

- which other kit each answer calls for, and the rest of the follow-up questions
- that a complete survey does get stamped "Ready to load"
- all that's drawn, including the plan, the stamp, the list and the note of what an answer changed
- Undo, saving, two tabs at once, the phone's layout and the print layout.

The released page keeps a copy of itself, so that it opens with no signal. That was only tried by hand, in Chromium.

## Where the brief was silent

- Wires that nobody has looked for count as doubt, so a new sheet starts on hold, in grey. They're asked about once for the whole tree, so that lawn really does end a side's questions.
- A side can have several things beneath it, and the strictest decides its shading.
- There's a third shading, "drop on lookout's call", for ground where people may come.
- A removed answer doesn't come back if its question is asked again. Only Undo restores it, and Undo is forgotten at a reload, on opening a job, or when another tab saves.
- The price is whatever the surveyor writes. The page doesn't work one out.
- If any saved survey breaks the rules, the page says so and starts a fresh book. Stet's storage sets the old text aside at the next save, but the page has no way to bring it back. So a change to which answer brings up which question needs a plan for the surveys already saved.

## The code

It's all in site/src.

| Files | What they hold |
|-|-|
| questions, kit | The firm's practice, as tables |
| survey, loading, verdicts, book | The rules, with their claims |
| promises | The brief's promises, and the harm that must never happen |
| pad | The state, and saving it |
| walk, asking, details, scene, news | The form |
| sheet, plan, loading_list, wording | The sheet |
| app, job_book, example | The page round them |

It uses Stet's look, icons, tabs, dialog, toasts, undo and data table. The loading list is a plain list and not a data table, since it's a paper checklist that flows in columns, with nothing to sort, search or select.
