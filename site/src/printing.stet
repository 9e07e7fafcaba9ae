// Printing the whole sheet, or one tree's page in its place.
import ./book { Job }

// The job is as it was when the button was pressed, whatever another tab does to it meanwhile.
pub data ClimbersCopy { number: Int, job: Job, tree: Int }

pub var climbers_copy: ClimbersCopy? = none

// With none, this prints the whole sheet.
pub action send(wanted: ClimbersCopy?) {
  restart if running

  claim never uses Storage

  @climbers_copy = wanted
  await next_draw()
  Window.print()
}

// `Window.print` may return before the browser has read the page, so the copy stays until printing
// is over. A browser that refuses to print doesn't say so, and then the next press puts it away.
task put_copy_away {
  run while @climbers_copy is not none

  await Window.wait_for(["afterprint", "pointerdown", "keydown"])
  @climbers_copy = none
}
