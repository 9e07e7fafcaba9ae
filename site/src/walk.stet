// The form, which takes the surveyor from stop to stop.
import icons { Icon }
import widgets/tabs
import ./asking { QuestionCard }
import ./pad
import ./questions { Stop }
import ./scene { Scene }
import ./verdicts

pub view Walk() {
  <section class="walk" id="walk" aria-label="Survey">
    <tabs.Tabs
      id="stops"
      class="stops"
      aria-label="Stops on the walk"
      items={Stop.all}
      selected={pad.stop}
      on.select={pad.walk_to(value)}
    >
      view label(stop) { <StopLabel stop={stop}/> }
    </tabs.Tabs>
    <tabs.Panel id="stops" class="stop" key={pad.stop}>
      <Scene survey={pad.current} stop={pad.stop}/>
      <header>
        <h2 id="stop-heading" tabindex="-1">{pad.stop.heading}</h2>
        if pad.stop.is_side() {
          zone = verdicts.zone(pad.current, pad.stop)
          <p class="verdict {zone.name}" role="status">{zone.label}</p>
        }
      </header>
      <div class="questions">
        for question in pad.current.questions(pad.stop) {
          <QuestionCard stop={pad.stop} question={question}/>
        }
      </div>
    </tabs.Panel>
    <Steps/>
  </section>
}

view StopLabel(stop: Stop) {
  live is_done = pad.current.is_done(stop)
  live icon = match stop {
    :work => icons.axe
    :north => icons.arrow_up
    :east => icons.arrow_right
    :south => icons.arrow_down
    :west => icons.arrow_left
    :overhead => icons.utility_pole
    :access => icons.truck
  }

  <span class="marker" class.done={@is_done}><Icon name={@icon}/></span>
  <span class="name">{stop.label}</span>
  if @is_done { <span class="sr-only">", done"</span> }
}

// Goes to a stop from outside its tab, and takes the eye and the keyboard along.
pub fn show(stop: Stop) {
  pad.walk_to(stop)
  Window.focus("stop-heading")
  Window.scroll_into_view("stops")
}

view Steps() {
  live open = pad.current.open_questions(pad.stop).size

  <footer>
    if Stop.all.get(Int(pad.stop) - 1) is some(previous) {
      <button class="ghost" on.click={show(previous)}>
        <Icon name={icons.chevron_left}/>"Back"
      </button>
    }
    <p class="left-to-do">
      if @open == 0 {
        "Nothing more to ask here"
      } else {
        "{@open.with_noun("question", "questions")} left here"
      }
    </p>
    if Stop.all.get(Int(pad.stop) + 1) is some(next) {
      <button class.primary={@open == 0} on.click={show(next)}>
        if @open == 0 { "Next: {next.label}" } else { "Skip to {next.label}" }
        <Icon name={icons.chevron_right}/>
      </button>
    }
  </footer>
}
