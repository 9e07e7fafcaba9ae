// The form, which takes the surveyor from stop to stop.
import icons { Icon }
import widgets/tabs
import ./asking { QuestionCard }
import ./details { DetailFields, TreeName }
import ./news { News }
import ./pad
import ./questions { Stop }
import ./route { Place }
import ./scene { Scene }
import ./trees { TreeBar }
import ./verdicts
import ./wording

// In such a window, walk.css keeps the form in view while the sheet scrolls beside it.
const desk = "(width >= 60rem) and (height >= 36rem)"

pub view Walk() {
  var last_tree_number = pad.tree_number

  // A job with one tree is left where it is, unless the form has just come from another.
  task follow_tree {
    run while pad.stop.is_at_tree()
    restart on pad.tree_number

    has_others = pad.garden.trees.size > 1 or pad.tree_number != @last_tree_number
    @last_tree_number = pad.tree_number
    if has_others and Window.matches_media(desk) { Window.scroll_into_view("current-plan") }
  }

  <section class="walk" id="walk" aria-label="Survey">
    <TreeBar on.visit={show(value)}/>
    <tabs.Panel id="trees" class="tree-panel"><Stops/></tabs.Panel>
    <div class="foot">
      <News difference={pad.last_difference} is_numbered={pad.is_numbered}/>
      if pad.is_unsaved {
        <p class="unsaved" role="alert">
          <b>"Not saved."</b>" Print the sheet before you close or reload this page."
        </p>
      }
      <Steps/>
    </div>
  </section>
}

view Stops() {
  <tabs.Tabs
    id="stops"
    class="stops"
    aria-label="Stops on the walk"
    items={Stop.all}
    selected={pad.stop}
    on.select={pad.walk_to(Place { ..pad.place, stop: value })}
  >
    view label(stop) { <StopLabel stop={stop}/> }
  </tabs.Tabs>

  // Each job and each tree has fields of its own, so that neither typing nor the browser's undo can
  // run on from one into another.
  <tabs.Panel id="stops" class="stop" key={(pad.job_number, name_of(pad.place))}>
    <Scene survey={pad.tree.survey} stop={pad.stop}/>
    <header>
      <h2 id="stop-heading" tabindex="-1">
        if pad.is_numbered and pad.stop.is_at_tree() { "{wording.tag(pad.tree_number)} · " }
        {pad.stop.heading}
      </h2>
      if pad.stop.is_side() {
        zone = verdicts.zone(pad.current, pad.stop)
        <p class="verdict {zone.name}" role="status">{zone.label}</p>
      }
    </header>
    <div class="questions">
      if pad.stop == :work { <TreeName/> }
      for question in pad.current.questions(pad.stop) {
        <QuestionCard stop={pad.stop} question={question}/>
      }
      if pad.stop == :details { <DetailFields/> }
    </div>
  </tabs.Panel>
}

// Such as "T2 South", or "Access".
fn name_of(place: Place) -> Text {
  if not (pad.is_numbered and place.stop.is_at_tree()) { return place.stop.label }
  "{wording.tag(place.tree_number)} {place.stop.label}"
}

view StopLabel(stop: Stop) {
  live is_done = if stop == :details {
    not pad.job.details.customer.is_blank()
  } else {
    pad.garden.survey_at(pad.tree_number, stop).is_done(stop)
  }

  live icon = match stop {
    :work => icons.axe
    :north => icons.arrow_up
    :east => icons.arrow_right
    :south => icons.arrow_down
    :west => icons.arrow_left
    :overhead => icons.utility_pole
    :access => icons.truck
    :details => icons.user
  }

  <span class="marker" class.done={@is_done}><Icon name={@icon}/></span>
  <span class="name">{stop.label}</span>
  if @is_done { <span class="sr-only">", done"</span> }
}

// Goes to a stop from outside its tab, and takes the eye and the keyboard along.
pub fn show(place: Place) {
  pad.walk_to(place)
  Window.focus("stop-heading")
  Window.scroll_into_view("tree-bar")
}

fn show_sheet() {
  Window.focus("sheet")
  Window.scroll_to("sheet")
}

// The walk ends by going back for anything that was skipped.
view Steps() {
  live open = pad.current.open_questions(pad.stop).size
  live skipped = route.unfinished(pad.garden, pad.place)

  <footer>
    if route.step(pad.garden, pad.place, -1) is some(previous) {
      <button class="ghost" aria-label="Back" on.click={show(previous)}>
        <Icon name={icons.chevron_left}/><span class="wide-only">"Back"</span>
      </button>
    }
    <button
      class="ghost"
      aria-label="Undo"
      disabled={not pad.can_undo}
      on.click={pad.undo_change()}
    >
      <Icon name={icons.undo_2}/><span class="wide-only">"Undo"</span>
    </button>
    if route.step(pad.garden, pad.place, 1) is some(next) {
      name: Text = if next.tree_number == pad.tree_number { next.stop.label } else { name_of(next) }
      if @open == 0 {
        <Onward status="Nothing more to ask here" class="primary" on.click={show(next)}>
          "Next: {name}"
        </Onward>
      } else {
        <Onward status="{@open.with_noun("question", "questions")} left here" on.click={show(next)}>
          "Skip to {name}"
        </Onward>
      }
    } else if @skipped.first() is some(first) {
      <Onward
        status="{@skipped.size.with_noun("stop", "stops")} unfinished"
        class="primary"
        on.click={show(first)}
      >
        "Finish {name_of(first)}"
      </Onward>
    } else {
      <Onward status="Every question answered" class="primary" on.click={show_sheet()}>
        "See the sheet"
      </Onward>
    }
  </footer>
}

view Onward(status: Str, children: view(), ...button) {
  <p class="left-to-do">{status}</p>
  <button ...>children() <Icon name={icons.chevron_right}/></button>
}
