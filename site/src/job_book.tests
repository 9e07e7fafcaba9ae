import test_tabs { css, open_tab, wait }
import ./book { Book, to_text }
import ./example
import ./helpers {
  answer, click_each, delete_from_jobs, entry, listed_jobs, open_beech_and_apple, remove_tree,
  serial, store_text,
}

with test_tabs

test "the book lists each job once with its stamp, and finds one by its address" {
  tab = open_tab("/")
  answer(tab, "Wires", ["Yes, there are wires"])
  click_each(tab, ["Example", "Example", "New job", "New job"])
  expect listed_jobs(tab) == [
    "No. 0003 No name yet On hold wires not checked yet Open",
    "No. 0002 Mrs Achebe (example) 4 Mill Lane, Nether Coombe Ready to load survey complete Open",
    "No. 0001 No name yet Mar 1, 2027 On hold overhead wires Open",
  ]

  tab.click("Jobs")
  tab.type(css("input[type=search]"), "mill")
  wait(1s)
  expect tab.texts(css("tbody .badge")) == ["Ready to load"]
}

test "the book counts a job's trees, unless it has only one" {
  tab = open_beech_and_apple()
  expect listed_jobs(tab, part: "td:first-child") == ["No. 0002 2 trees", "No. 0001"]
  remove_tree(tab, "T1")
  expect listed_jobs(tab, part: "td:first-child") == ["No. 0002", "No. 0001"]
}

test "deleting asks first, and a deleted number isn't used again" {
  tab = open_tab("/")
  answer(tab, "North", ["Open lawn"])
  click_each(tab, ["Jobs", "Delete No. 0001", "Cancel", "Close"])
  expect entry(tab, "North") == "May drop open lawn"

  delete_from_jobs(tab, 1)
  expect serial(tab) == "No. 0002" and tab.is_disabled("Undo")
  expect entry(tab, "North") == "Not surveyed (1 question open)"
}

test "the oldest job can still be reached in a long book" {
  var book = Book()
  for _ in 0..30 { _ = book.add(example.job()) }
  tab = open_tab("/")
  store_text(tab, to_text(book))
  tab.click("Jobs")
  expect not tab.is_visible("Open No. 0001")
  tab.click("Next page")
  expect tab.is_visible("Open No. 0001")
}
