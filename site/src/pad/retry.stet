// While the browser won't save, the pad keeps trying, and asks before the tab is closed.
part of pad

import router

pub live is_unsaved = @saved.has_failed

fn save_again() {
  @saved.change(_ => {})
}

// A slot only tries again at its next change, which a finished survey may never get.
task save_when_possible {
  run while @is_unsaved

  loop {
    await sleep(5s)
    save_again()
    save_job_number(@job_number)
    save_newest_seen(@newest_seen)
    save_place(@place)
  }
}

task guard_unsaved_work {
  run while @is_unsaved

  await router.ask_before_leaving("Your latest changes aren't saved. Leave anyway?")
}
