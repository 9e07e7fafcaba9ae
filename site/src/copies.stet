// What goes on each copy of the job sheet: the crew's, and a climber's copy of one tree.
import ./book { Job }
import ./verdicts { Stamp }
import ./wording

// `job` has just the trees that are on this copy, and `reference` begins each printed side's foot.
pub data SheetCopy {
  name: Text,
  serial: Text,
  reference: Text,
  job: Job,
  stamp: Stamp,
  held_by: List<Int>,
  is_numbered: Bool,
}

pub fn for_crew(job_number: Int, job: Job) -> SheetCopy {
  serial = wording.serial(job_number)
  SheetCopy {
    name: "Crew copy",
    serial,
    reference: serial,
    job,
    stamp: verdicts.stamp(job.garden),
    held_by: verdicts.held_by(job.garden),
    is_numbered: wording.is_numbered(job.garden),
  }
}

// `held_by` and `is_numbered` stay as they are for the whole job. So the page names another tree
// that holds it, and even T1 keeps its number.
pub fn for_climber(job_number: Int, job: Job, tree_number: Int) -> SheetCopy {
  whole = for_crew(job_number, job)
  tag = wording.tag(tree_number)
  SheetCopy {
    ..whole,
    name: "Climber's copy, {tag}",
    reference: "{whole.serial} · {tag}",
    job: Job { ..job, garden: job.garden.only(tree_number) },
    stamp: verdicts.climbers_stamp(job.garden, tree_number),
  }
}
