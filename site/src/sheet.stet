// The job sheet. It draws whichever copy it's given, and copies.stet says what's on each.
import icons { Icon }
import locale
import ./book { Job }
import ./copies { SheetCopy }
import ./garden { Garden, Tree }
import ./kit { Item }
import ./loading { trees_that_need }
import ./loading_list { LoadingList }
import ./plan { Plan }
import ./questions { Stop, sides }
import ./route { Place }
import ./survey { Survey }
import ./verdicts { Stamp }
import ./wording

// `here` is where the surveyor stands. `on.print` hears which tree's page is wanted.
pub view Sheet(
  contents: SheetCopy,
  id: HtmlName? = none,
  here: Place? = none,
  on.visit: Place,
  on.print: Int,
) {
  live garden = contents.job.garden
  live notes = contents.job.details.notes

  <article class="sheet" id={id} aria-label="Job sheet" tabindex="-1">
    <header>
      <p class="firm">"Rook & Rowan" <small>"Tree surgeons"</small></p>
      <h2>"Job sheet" <small>{contents.name}</small></h2>
      <p class="serial">{contents.serial}</p>
    </header>
    <div class="top">
      <Particulars job={contents.job} is_numbered={contents.is_numbered}/>
      <RubberStamp stamp={contents.stamp}/>
    </div>
    <Warnings
      garden={@garden}
      stamp={contents.stamp}
      held_by={contents.held_by}
      is_numbered={contents.is_numbered}
    />
    <h3>"Where the branches land"</h3>
    for tree_number in @garden.numbers() {
      <TreeBlock
        tree_number={tree_number}
        tree={@garden.trees[tree_number]}
        is_numbered={contents.is_numbered}
        can_print={@garden.trees.size > 1}
        here={if here?.tree_number == tree_number { here?.stop } else { none }}
        on.visit={on.visit(Place { tree_number, stop: value })}
        on.print={on.print(tree_number)}
      />
    }
    <dl>
      <StopEntry survey={@garden.access} stop={:access}/>
      if not @notes.is_blank() {
        <Entry label="Notes">{wording.without_long_gaps(@notes)}</Entry>
      }
    </dl>
    <h3>"Loading list"</h3>
    <LoadingList garden={@garden} is_numbered={contents.is_numbered}/>
    <footer>
      "These questions and this kit are Rook & Rowan's own practice, and not an industry standard. "
      "The crew still makes its own risk assessment on the day."
    </footer>
    <p class="running-foot" class.held={contents.stamp.is_hold}>
      "{contents.reference} · {contents.stamp.title}: {contents.stamp.detail}"
    </p>
  </article>
}

// A tree that isn't numbered has no heading of its own, so it has its name and its work here.
view Particulars(job: Job, is_numbered: Bool) {
  live only_tree: Tree? = if is_numbered { none } else { job.garden.trees[1] }

  <dl>
    <Entry label="Customer">{job.details.customer}</Entry>
    <Entry label="Site">{job.details.address}</Entry>
    if @only_tree is some(tree) { <Entry label="Tree">{tree.name}</Entry> }
    <div class="pair">
      <Entry label="Surveyed">
        if job.surveyed_on is some(day) { {locale.date(day)} }
      </Entry>
      <Entry label="Price">{job.details.price}</Entry>
    </div>
    if @only_tree is some(tree) { <StopEntry survey={tree.survey} stop={:work}/> }
  </dl>
}

view TreeBlock(
  tree_number: Int,
  tree: Tree,
  is_numbered: Bool,
  can_print: Bool,
  here: Stop?,
  on.visit: Stop,
  on.print,
) {
  <section class="block" data-tree={wording.tag(tree_number)}>
    if is_numbered {
      <div class="heading">
        <h4><b>{wording.tag(tree_number)}</b>" "<span class="carbon">{tree.name}</span></h4>
        if can_print {
          <button on.click={on.print()}>
            <Icon name={icons.printer}/>"Print {wording.tag(tree_number)}"
          </button>
        }
      </div>
      <dl><StopEntry survey={tree.survey} stop={:work}/></dl>
    }
    <div class="crown">
      <Plan survey={tree.survey} here={here} on.visit={on.visit(value)}/>
      <dl class="sides">
        for side in sides { <Side survey={tree.survey} side={side}/> }
      </dl>
    </div>
    <dl><StopEntry survey={tree.survey} stop={:overhead}/></dl>
  </section>
}

// A new key brings the stamp down afresh.
view RubberStamp(stamp: Stamp) {
  <div class="stamp-box" role="status">
    <p class="stamp {stamp.name}" key={stamp}><strong>{stamp.title}</strong>" {stamp.detail}"</p>
  </div>
}

view StopEntry(survey: Survey, stop: Stop) {
  <Entry label={stop.label}>
    {wording.summary(survey, stop)} <Gaps survey={survey} stop={stop}/>
  </Entry>
}

view Entry(label: Str, children: view()) {
  <div class="entry" data-entry={label}>
    <dt>{label}</dt>
    <dd class="carbon">children()</dd>
  </div>
}

view Warnings(garden: Garden, stamp: Stamp, held_by: [Int], is_numbered: Bool) {
  if stamp.is_hold {
    <p class="notice hold" class.quiet={stamp == :unchecked}>
      "On hold for further checks. Nobody climbs or cuts until the wires have been checked."
      if is_numbered { " Held by {wording.tags(held_by)}." }
    </p>
  }
  for item in Item.all if verdicts.is_stuck(garden, item) {
    tags = if is_numbered { " ({wording.tags(trees_that_need(garden, item))})" } else { "" }
    <p class="notice too-wide">
      "The {item.label.lower_ascii()} is too wide for the way in{tags}."
    </p>
  }
}

view Side(survey: Survey, side: Stop) {
  live zone = verdicts.zone(survey, side)

  <div class="side" data-entry={side.label}>
    <dt>{side.label}</dt>
    <dd class="carbon">
      <strong class="zone {@zone.name}">{@zone.label}</strong>
      <p>{wording.summary(survey, side)} <Gaps survey={survey} stop={side}/></p>
    </dd>
  </div>
}

// Owns up to a stop's open questions, so that half an answer doesn't pass for a whole one.
view Gaps(survey: Survey, stop: Stop) {
  live open = survey.open_questions(stop).size

  if @open > 0 {
    " " <em class="gap">"({@open.with_noun("question", "questions")} open)"</em>
  }
}
