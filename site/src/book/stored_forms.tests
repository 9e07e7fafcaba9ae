import test_tabs { BrowserTab, css, open_tab }
import ../example
import ../helpers {
  answer, answer_everything, block_headings, click_each, delete_from_jobs, entry,
  example_with_trees, listed_jobs, open_from_jobs, open_on, open_three_jobs, overwrite, serial,
  stamp, store_text, stored_jobs, stored_text, stray_crane, switch_to,
}
import ../survey { Answer }

type SmallNumber = Int where 1 <= it <= 3
type TreeEdit = add | remove(SmallNumber) | rename(SmallNumber, Text) | give(SmallNumber, Answer)

test "a job reads back as it was written, in either form" (
  details: Details,
  edits: List<TreeEdit>,
) {
  var job = Job { ..example.job(), details }
  for change in edits {
    match change {
      :add => _ = job.garden.add()
      :remove(tree_number) => job.garden.remove(tree_number)
      :rename(tree_number, name) => job.garden.rename(tree_number, name)
      :give(tree_number, given) => job.garden.give(tree_number, given)
    }
  }

  var book = Book()
  _ = book.add(job)
  expect from_text(to_text(book)) == book
}

// Older books.

// The first version of the page saved this, when wires could only be of one kind.
const first_book: Str = embed "../samples/first_book.json"

test "a book from an older page opens with every answer and detail" with test_tabs {
  store_text(open_tab("/"), first_book)
  tab = open_tab("/")
  expect tab.count(css(".alert, .toast")) == 0
  expect stamp(tab) == "On hold overhead wires"
  expect tab.texts(css("#sheet dd")) == [
    "Mrs Achebe (example)",
    "4 Mill Lane, Nether Coombe",
    "Copper beech on the corner",
    "Mar 1, 2027",
    "£980 + VAT",
    "crown reduction; tree over 15m",
    "Must be lowered greenhouse; heavy limbs; anchor in this tree",
    "Must be lowered fence; fence stays up; light branches; anchor in this tree",
    "Drop on lookout's call pavement; pavement closed",
    "Wires: do not cut open lawn",
    "overhead wires; power line; to the west",
    "in by a side gate; logs left, the rest chipped",
    "Find the tortoise before starting.",
  ]
}

// The page saved this book, and drew this sheet from it, when a job could only have one tree.
const one_tree_book: Str = embed "../samples/one_tree_book.json"
const one_tree_sheet: Str = embed "../samples/one_tree_sheet.txt"

fn open_one_tree_book() -> BrowserTab {
  store_text(open_tab("/"), one_tree_book.trim())
  open_tab("/")
}

test "a job from before there were several trees has the same sheet, before and after it's saved"
    with test_tabs {
  tab = open_one_tree_book()
  for _ in 0..2 {
    expect tab.count(css(".alert, .toast")) == 0
      and tab.value("Which tree") == "Copper beech on the corner"
    expect tab.texts(css("#sheet")) == [one_tree_sheet.lines().join(" ")]
    expect listed_jobs(tab)[1] == "No. 0001 Can't be read" and stored_jobs(tab)[1] == stray_crane
    answer(tab, "Work", ["Lift the crown"])
    tab.click("Undo")
    expect stored_text(tab) == one_tree_book.trim() and tab.stored_keys(:unsent) == ["job-book"]
    tab.reload()
  }
}

const blank_tree = `[2,{"name":"","survey":{"answers":[]}}]`

test "a tree that's added to an older job is saved, and damage to it is damage to the job"
    with test_tabs {
  tab = open_one_tree_book()
  tab.click("Add tree")
  tab.reload()
  expect block_headings(tab) == ["T1 Copper beech on the corner", "T2"]
  expect stored_jobs(tab)[1] == stray_crane

  with_crane = blank_tree.replace("[]", `[{"stop":"north","choice":"crane"}]`)
  overwrite(tab, 2, stored_jobs(tab)[2].replace(blank_tree, with_crane))
  tab.reload()
  expect listed_jobs(tab)[1..] == ["No. 0002 Can't be read", "No. 0001 Can't be read"]
}

test "an older book is saved with no second copy, in whatever order deletions left it"
    with test_tabs {
  tab = open_three_jobs()
  jobs = stored_jobs(tab)
  store_text(tab, "\{\"jobs\":[[3,{jobs[3]}],[2,{jobs[2]}]],\"last_number\":3\}")
  for _ in 0..2 {
    tab.reload()
    tab.click("Add tree")
    expect tab.stored_keys(:unsent) == ["job-book"]
  }
}

// The page reads this form of such a job, though it writes the older one.
test "a job with only T1 also opens from version 2, and isn't written again unless it changes"
    with test_tabs {
  var book = Book()
  _ = book.add(example.job())
  text = json.encode(book)
  expect text != to_text(book) and from_text(text) == book

  tab = open_on(example_with_trees(2))
  switch_to(tab, "T2")
  store_text(tab, text, is_heard: false)
  tab.type("Which tree", "A")
  expect stored_text(tab) == text and entry(tab, "Tree") == "Copper beech on the corner"
}

// Damaged jobs.

test "a damaged job is listed and kept until it's deleted, and the others open as they were"
    with test_tabs {
  tab = open_three_jobs()
  overwrite(tab, 3, stray_crane)
  tab.reload()
  expect tab.count(css(".alert")) == 0
  expect entry(tab, "Customer") == "Birch"
  expect entry(tab, "East") == "Not surveyed fence (1 question open)"
  open_from_jobs(tab, 1)
  expect entry(tab, "Customer") == "Ash"
  expect entry(tab, "East") == "Must be lowered pond (2 questions open)"

  tab.click("New job")
  answer(tab, "Work", ["Over 15m"])
  tab.reload()
  rows: List<Text> = [
    "No. 0004 No name yet Mar 1, 2027 On hold wires not checked yet Open",
    "No. 0003 Can't be read",
    "No. 0002 Birch Mar 1, 2027 On hold wires not checked yet Open",
    "No. 0001 Ash Mar 1, 2027 On hold wires not checked yet Open",
  ]
  expect listed_jobs(tab) == rows

  click_each(tab, ["Jobs", "Delete No. 0003", "Cancel"])
  expect stored_jobs(tab).get(3) == stray_crane
  click_each(tab, ["Delete No. 0003", "Delete", "Close"])
  expect listed_jobs(tab) == [rows[0], rows[2], rows[3]]
  expect tab.stored_keys(:unsent) == ["job-book"] and not stored_text(tab).contains("Cedar")
}

// Each is in the place of a whole job.
const damage = [
  stray_crane,
  `{"survey":{"answers":[{"stop":"west","choice":"lawn"},{"stop":"west","choice":"pond"}]}}`,
  `{"survey":{"answers":[{"stop":"west","choice":"trampoline"}]}}`,
  `{"survey":{"answers":[{"stop":"up","choice":"lawn"}]}}`,
  `{"survey":{"answers":[{"stop":"west"}]}}`,
  `{"survey":{}}`,
  `{"details":{"customer":"Cedar"}}`,
  `{"surveyed_on":"2027-02-30","details":{"notes":"\"Zoë\"\n🌳"},"survey":{"answers":[]}}`,
  `{"details":{"price":640.5},"extra":[true,{"deep":null}],"survey":{"answers":[]}}`,
  `"torn out"`,
  `[]`,
  `null`,
]

test "no damage to a job, wherever it is in the book, changes or hides another" with test_tabs {
  set_time_limit(120s)
  number = each(1..=3)
  tab = open_three_jobs()
  whole = stored_text(tab)
  var jobs = stored_jobs(tab), rows = listed_jobs(tab)
  rows[3 - number] = "No. 000{number} Can't be read"
  for text in damage {
    store_text(tab, whole)
    overwrite(tab, number, text)
    expect listed_jobs(tab) == rows
    tab.reload()
    expect listed_jobs(tab) == rows and tab.count(css(".alert")) == 0

    // The next save writes them all back as they were.
    tab.click("New job")
    jobs[number] = text
    var saved = stored_jobs(tab)
    expect saved.swap_remove(4) is not none
    expect saved == jobs
  }
}

test "a job whose trees are damaged, lost or misnumbered is kept unread" {
  var book = Book()
  _ = book.add(example.job())
  _ = book.change(2, job => job.garden.add())
  whole = to_text(book)
  job = json.parse(whole).at("jobs").item(1).item(1).raw()
  trees = json.parse(job.text()).at("survey").at("trees").json()
  thirteen = List.filled_by(13, i => blank_tree.replace("2", "{i + 1}")).join(",")
  (part, torn) = each(
    (trees[..], "[]"),
    (trees, "[{thirteen}]"),
    (blank_tree, blank_tree.replace("2", "1")),
    (blank_tree, blank_tree.replace("2", "0")),
    (blank_tree, blank_tree.replace("2", "14")),
    (blank_tree, blank_tree.replace("[]", `[{"stop":"access","choice":"drive"}]`)),
    (blank_tree, `[2,{"name":"Apple"}]`),
    (blank_tree, `[2,null]`),
    (blank_tree, `null`),
    (`"name":""`, `"name":7`),
    (`"access","choice":"side_gate"`, `"overhead","choice":"no_wires"`),
    (`"access":`, `"acess":`),
    (`"trees"`, `"tres"`),
    (`"survey":{"trees"`, `"survy":{"trees"`),
    (`"stet_version":2,`, ""),
    (`"stet_version":2`, `"stet_version":3`),
  )

  // This leaves numbers to spare, so that thirteen trees are refused for being too many.
  sound = job.text().replace(`"last_number":2`, `"last_number":13`)
  expect from_text(whole.replace(job.text(), sound))?.jobs.size == 2

  text = whole.replace(job.text(), sound.replace(part, torn))
  found = from_text(text) else panic("the whole book was refused")
  expect found.jobs.keys() == [1] and found.damaged.keys() == [2] and to_text(found) == text
}

test "a saved job that breaks a rule isn't opened, or shown as ready" with test_tabs {
  tab = open_tab("/")
  answer_everything(tab)
  text = stored_text(tab)
  damaged = each(
    text.replace(`"answers":[`, `"answers":[{"stop":"overhead","choice":"wires"},`),
    text.replace(`"answers":[`, `"answers":[{"stop":"north","choice":"crane"},`),
  )

  store_text(tab, damaged, is_heard: false)
  tab.reload()
  expect tab.is_visible("Job No. 0001 can't be read. This is No. 0002.")
  expect stamp(tab) == "On hold wires not checked yet"
}

test "if no job can be read, there's a blank sheet under a new number" with test_tabs {
  tab = open_three_jobs()
  for number in 1..=3 { overwrite(tab, number, damage[number]) }
  tab.reload()
  expect serial(tab) == "No. 0004" and tab.count(css(".alert, .item")) == 0

  answer(tab, "North", ["Open lawn"])
  tab.reload()
  expect serial(tab) == "No. 0004" and entry(tab, "North") == "May drop open lawn"

  delete_from_jobs(tab, 4)
  expect listed_jobs(tab) == [
    "No. 0005 No name yet On hold wires not checked yet Open",
    "No. 0003 Can't be read",
    "No. 0002 Can't be read",
    "No. 0001 Can't be read",
  ]
  for number in 1..=3 { expect stored_jobs(tab).get(number) == damage[number] }
}

test "a tab that missed the damage to its job writes on neither that nor another, and says why"
    with test_tabs {
  tab = open_three_jobs()
  damaged = stored_text(tab).replace(`"road"`, `"crane"`)
  store_text(tab, damaged, is_heard: false)
  match each(0..3) {
    0 => tab.type("Notes for the crew", "W")  // The tab leaves the job at the first letter.
    1 => tab.click("Undo")
    else => answer(tab, "North", ["Open lawn"])
  }

  expect stored_text(tab) == damaged and tab.is_disabled("Undo")
  expect tab.is_visible("Job No. 0003 can't be read. This is No. 0002.")
}
