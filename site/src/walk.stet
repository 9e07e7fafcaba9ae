// The form, which takes the surveyor from stop to stop.
import icons { Icon }
import widgets/tabs
import ./asking { QuestionCard }
import ./details { DetailFields, TreeName }
import ./news { News }
import ./pad
import ./questions { Stop }
import ./scene { Scene }
import ./verdicts

pub view Walk() {
  <section class="walk" id="walk" aria-label="Survey">
    <tabs.Tabs
      id="stops"
      class="stops"
      aria-label="Stops on the walk"
      items={Stop.all}
      selected={pad.stop}
      on.select={pad.walk_to(value)}
    >
      view label(stop) { <StopLabel stop={stop}/> }
    </tabs.Tabs>
    <tabs.Panel id="stops" class="stop" key={pad.stop}>
      <Scene survey={pad.tree.survey} stop={pad.stop}/>
      <header>
        <h2 id="stop-heading" tabindex="-1">{pad.stop.heading}</h2>
        if pad.stop.is_side() {
          zone = verdicts.zone(pad.current, pad.stop)
          <p class="verdict {zone.name}" role="status">{zone.label}</p>
        }
      </header>
      <div class="questions">
        if pad.stop == :work { <TreeName/> }
        for question in pad.current.questions(pad.stop) {
          <QuestionCard stop={pad.stop} question={question}/>
        }
        if pad.stop == :details { <DetailFields/> }
      </div>
    </tabs.Panel>
    <div class="foot">
      <News difference={pad.last_difference} is_numbered={pad.is_numbered}/>
      if pad.is_unsaved {
        <p class="unsaved" role="alert">
          <b>"Not saved."</b>" Print the sheet before you close or reload this page."
        </p>
      }
      <Steps/>
    </div>
  </section>
}

view StopLabel(stop: Stop) {
  live is_done = if stop == :details {
    not pad.job.details.customer.is_blank()
  } else {
    pad.garden.survey_at(pad.tree_number, stop).is_done(stop)
  }

  live icon = match stop {
    :work => icons.axe
    :north => icons.arrow_up
    :east => icons.arrow_right
    :south => icons.arrow_down
    :west => icons.arrow_left
    :overhead => icons.utility_pole
    :access => icons.truck
    :details => icons.user
  }

  <span class="marker" class.done={@is_done}><Icon name={@icon}/></span>
  <span class="name">{stop.label}</span>
  if @is_done { <span class="sr-only">", done"</span> }
}

// Goes to a stop from outside its tab, and takes the eye and the keyboard along.
pub fn show(stop: Stop) {
  pad.walk_to(stop)
  Window.focus("stop-heading")
  Window.scroll_into_view("stops")
}

fn show_sheet() {
  Window.focus("sheet")
  Window.scroll_to("sheet")
}

// The walk ends by going back for anything that was skipped.
view Steps() {
  live open = pad.current.open_questions(pad.stop).size
  live skipped =
    Stop.all.filter(stop => not pad.garden.survey_at(pad.tree_number, stop).is_done(stop))

  <footer>
    if Stop.all.get(Int(pad.stop) - 1) is some(previous) {
      <button class="ghost" aria-label="Back" on.click={show(previous)}>
        <Icon name={icons.chevron_left}/><span class="wide-only">"Back"</span>
      </button>
    }
    <button
      class="ghost"
      aria-label="Undo"
      disabled={not pad.can_undo}
      on.click={pad.undo_answer()}
    >
      <Icon name={icons.undo_2}/><span class="wide-only">"Undo"</span>
    </button>
    if Stop.all.get(Int(pad.stop) + 1) is some(next) {
      if @open == 0 {
        <Onward status="Nothing more to ask here" class="primary" on.click={show(next)}>
          "Next: {next.label}"
        </Onward>
      } else {
        <Onward status="{@open.with_noun("question", "questions")} left here" on.click={show(next)}>
          "Skip to {next.label}"
        </Onward>
      }
    } else if @skipped.first() is some(first) {
      <Onward
        status="{@skipped.size.with_noun("stop", "stops")} unfinished"
        class="primary"
        on.click={show(first)}
      >
        "Finish {first.label}"
      </Onward>
    } else {
      <Onward status="Every question answered" class="primary" on.click={show_sheet()}>
        "See the sheet"
      </Onward>
    }
  </footer>
}

view Onward(status: Str, children: view(), ...button) {
  <p class="left-to-do">{status}</p>
  <button ...>children() <Icon name={icons.chevron_right}/></button>
}
