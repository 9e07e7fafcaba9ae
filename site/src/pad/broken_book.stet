// The warning that the stored book as a whole can't be read.
part of pad

// A tab keeps its jobs if the stored book breaks, so a book is only fresh if the tab had none.
var has_read_a_book = false

task remember_reading_a_book {
  run while @saved.found is not none and not @saved.is_unreadable

  @has_read_a_book = true
}

pub live broken_book_warning: Text? = if not @saved.is_unreadable {
  none
} else if @has_read_a_book and @saved.found is not none {
  "The book saved in this browser couldn't be read, but this tab still has its jobs. "
    + "Change any job to save them again."
} else {
  "The jobs that were saved in this browser couldn't be read, so this is a fresh book."
}
