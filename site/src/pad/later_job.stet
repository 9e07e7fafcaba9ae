// The notice of a later job. Another tab may have started it, or it may have come back a moment
// after a crash.
part of pad

live saved_newest_seen = storage.slot<Int?>("newest-seen", none, area: :session)

// The surveyor knows of the jobs up to this one. It comes down if the book loses its latest jobs,
// since a crash or a failed save may bring their numbers round again.
live newest_seen = min(@saved_newest_seen.value else @newest, @newest)
live later_job: Int? = if @newest > max(@newest_seen, @job_number) { @newest } else { none }

fn save_newest_seen(seen: Int) { @saved_newest_seen.set(seen) }

task keep_newest_seen {
  run while @saved_newest_seen.value != @newest_seen

  save_newest_seen(@newest_seen)
}

task offer_later_job {
  restart on @later_job

  later = @later_job else return
  notice = "{wording.serial(later)} is a later job than this one."
  if await toasts.show_with_button(notice, "Open it", kind: :warning, duration: 0s) {
    open_job(later)
  } else {
    save_newest_seen(later)
  }
}
