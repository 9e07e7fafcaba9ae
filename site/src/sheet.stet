// The job sheet: the crew's copy, or a climber's copy of one tree.
import icons { Icon }
import locale
import ./book { Job }
import ./garden { Garden, Tree }
import ./kit { Item }
import ./loading { trees_that_need }
import ./loading_list { LoadingList }
import ./plan { Plan }
import ./questions { Stop, sides }
import ./route { Place }
import ./survey { Survey }
import ./verdicts { Stamp }
import ./wording

// `only` is the tree of a climber's copy. `on.print` hears which tree's copy is wanted.
pub view Sheet(
  job_number: Int,
  job: Job,
  only: Int? = none,
  here: Place? = none,
  on.visit: Place,
  on.print: Int,
) {
  live garden = if only is some(tree_number) { job.garden.only(tree_number) } else { job.garden }
  live is_numbered = wording.is_numbered(job.garden)
  live stamp = if only is some(tree_number) {
    verdicts.climbers_stamp(job.garden, tree_number)
  } else {
    verdicts.stamp(job.garden)
  }

  <article
    class="sheet"
    id={if only is none { "sheet" } else { none }}
    aria-label="Job sheet"
    tabindex="-1"
  >
    <header>
      <p class="firm">"Rook & Rowan" <small>"Tree surgeons"</small></p>
      <h2>
        "Job sheet"
        <small>
          if only is some(tree_number) {
            "Climber's copy, {wording.tag(tree_number)}"
          } else {
            "Crew copy"
          }
        </small>
      </h2>
      <p class="serial">{wording.serial(job_number)}</p>
    </header>
    <div class="top">
      <Particulars job={job}/>
      <RubberStamp stamp={@stamp}/>
    </div>
    <Warnings
      garden={@garden}
      stamp={@stamp}
      held_by={verdicts.held_by(job.garden)}
      is_numbered={@is_numbered}
    />
    <h3>"Where the branches land"</h3>
    for tree_number in @garden.numbers() {
      <TreeBlock
        tree_number={tree_number}
        tree={@garden.trees[tree_number]}
        is_numbered={@is_numbered}
        can_print={@garden.trees.size > 1}
        here={if here?.tree_number == tree_number { here?.stop } else { none }}
        on.visit={on.visit(Place { tree_number, stop: value })}
        on.print={on.print(tree_number)}
      />
    }
    <dl>
      <StopEntry survey={@garden.access} stop={:access}/>
      if not job.details.notes.is_blank() {
        <Entry label="Notes">{wording.without_long_gaps(job.details.notes)}</Entry>
      }
    </dl>
    <h3>"Loading list"</h3>
    <LoadingList garden={@garden} is_numbered={@is_numbered}/>
    <footer>
      "These questions and this kit are Rook & Rowan's own practice, and not an industry standard. "
      "The crew still makes its own risk assessment on the day."
    </footer>
    <p class="running-foot" class.held={@stamp.is_hold}>
      "{wording.serial(job_number)} · "
      if only is some(tree_number) { "{wording.tag(tree_number)} · " }
      "{@stamp.title}: {@stamp.detail}"
    </p>
  </article>
}

// A tree that has no heading of its own has its name and its work here.
view Particulars(job: Job) {
  live only_tree: Tree? = if wording.is_numbered(job.garden) { none } else { job.garden.trees[1] }

  <dl>
    <Entry label="Customer">{job.details.customer}</Entry>
    <Entry label="Site">{job.details.address}</Entry>
    if @only_tree is some(tree) { <Entry label="Tree">{tree.name}</Entry> }
    <div class="pair">
      <Entry label="Surveyed">
        if job.surveyed_on is some(day) { {locale.date(day)} }
      </Entry>
      <Entry label="Price">{job.details.price}</Entry>
    </div>
    if @only_tree is some(tree) { <StopEntry survey={tree.survey} stop={:work}/> }
  </dl>
}

view TreeBlock(
  tree_number: Int,
  tree: Tree,
  is_numbered: Bool,
  can_print: Bool,
  here: Stop?,
  on.visit: Stop,
  on.print,
) {
  <section class="block" data-tree={wording.tag(tree_number)}>
    if is_numbered {
      <div class="heading">
        <h4><b>{wording.tag(tree_number)}</b>" "<span class="carbon">{tree.name}</span></h4>
        if can_print {
          <button on.click={on.print()}>
            <Icon name={icons.printer}/>"Print {wording.tag(tree_number)}"
          </button>
        }
      </div>
      <dl><StopEntry survey={tree.survey} stop={:work}/></dl>
    }
    <div class="crown">
      <Plan survey={tree.survey} here={here} on.visit={on.visit(value)}/>
      <dl class="sides">
        for side in sides { <Side survey={tree.survey} side={side}/> }
      </dl>
    </div>
    <dl><StopEntry survey={tree.survey} stop={:overhead}/></dl>
  </section>
}

// A new key brings the stamp down afresh.
view RubberStamp(stamp: Stamp) {
  <div class="stamp-box" role="status">
    <p class="stamp {stamp.name}" key={stamp}><strong>{stamp.title}</strong>" {stamp.detail}"</p>
  </div>
}

view StopEntry(survey: Survey, stop: Stop) {
  <Entry label={stop.label}>
    {wording.summary(survey, stop)} <Gaps survey={survey} stop={stop}/>
  </Entry>
}

view Entry(label: Str, children: view()) {
  <div class="entry" data-entry={label}>
    <dt>{label}</dt>
    <dd class="carbon">children()</dd>
  </div>
}

view Warnings(garden: Garden, stamp: Stamp, held_by: [Int], is_numbered: Bool) {
  if stamp.is_hold {
    <p class="notice hold" class.quiet={stamp == :unchecked}>
      "On hold for further checks. Nobody climbs or cuts until the wires have been checked."
      if is_numbered { " Held by {wording.tags(held_by)}." }
    </p>
  }
  for item in Item.all if verdicts.is_stuck(garden, item) {
    tags = if is_numbered { " ({wording.tags(trees_that_need(garden, item))})" } else { "" }
    <p class="notice too-wide">
      "The {item.label.lower_ascii()} is too wide for the way in{tags}."
    </p>
  }
}

view Side(survey: Survey, side: Stop) {
  live zone = verdicts.zone(survey, side)

  <div class="side" data-entry={side.label}>
    <dt>{side.label}</dt>
    <dd class="carbon">
      <strong class="zone {@zone.name}">{@zone.label}</strong>
      <p>{wording.summary(survey, side)} <Gaps survey={survey} stop={side}/></p>
    </dd>
  </div>
}

// Owns up to a stop's open questions, so that half an answer doesn't pass for a whole one.
view Gaps(survey: Survey, stop: Stop) {
  live open = survey.open_questions(stop).size

  if @open > 0 {
    " " <em class="gap">"({@open.with_noun("question", "questions")} open)"</em>
  }
}
