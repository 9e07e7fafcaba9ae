// Printing the whole sheet, or one tree's page in its place.
import ./book { Job }
import ./pad

// The job is only kept to tell whether it has changed since the button was pressed.
data Request { job_number: Int, job: Job, tree_number: Int }

var request: Request? = none

// The tree of the open job whose page is waiting to be printed.
pub live waiting_tree_number: Int? = match @request {
  some(it) if it.job_number == pad.job_number and it.job == pad.job => it.tree_number
  else => none
}

// With none, this prints the whole sheet.
pub action send(wanted: Int?) {
  restart if running

  claim never uses Storage

  @request =
    wanted.map(tree_number => Request { job_number: pad.job_number, job: pad.job, tree_number })
  await next_draw()
  Window.print()
}

// `Window.print` may return before the browser has read the page, so the copy stays until printing
// is over. A browser that refuses to print doesn't say so, and then the next press puts it away.
// So does a change to the job, even if that's then undone.
task put_copy_away {
  run while @request is not none
  restart on @waiting_tree_number

  if @waiting_tree_number is not none {
    await Window.wait_for(["afterprint", "pointerdown", "keydown"])
  }

  @request = none
}
