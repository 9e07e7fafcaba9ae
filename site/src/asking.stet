// One question on the form, with its choices.
import icons { Icon }
import ./pad
import ./questions { Choice, Question, Stop, brings_up }
import ./survey { Answer }

pub view QuestionCard(stop: Stop, question: Question) {
  live choices = pad.current.choices(stop)
  live causes = @choices.filter(choice => brings_up(choice, question))
  live chosen = @choices.first_where(choice => choice.question == question)

  <fieldset id="question-{question.name}" class.follow-up={not @causes.is_empty()} tabindex="-1">
    <legend>
      if not @causes.is_empty() {
        <small class="cause">
          <Icon name={icons.corner_down_right}/>
          {@causes.map(choice => choice.note).join(", ")}
        </small>
      }
      <span class="prompt">{question.prompt}</span>
      if question.takes_several { <small>" Tick all that apply."</small> }
    </legend>
    <div class="choices" class.pictured={question == :beneath}>
      for choice in question.choices() { <ChoiceBox stop={stop} choice={choice}/> }
    </div>
    // A radio button can't be unticked, and a guess is worse than a blank.
    if not question.takes_several and @chosen is some(choice) {
      <button
        class="link clear"
        aria-label="Clear: {question.prompt}"
        on.click={pad.withdraw(Answer { stop, choice })}
      >
        "Clear"
      </button>
    }
  </fieldset>
}

view ChoiceBox(stop: Stop, choice: Choice) {
  live is_ticked = pad.current.has(stop, choice)

  fn tick() {
    pad.give(Answer { stop, choice })

    // The form moves towards the next question, as far as it can with this choice still in sight.
    open = pad.current.open_questions(stop)
    if open.first_where(it => Int(it) > Int(choice.question)) is some(next) {
      Window.scroll_into_view("question-{next.name}")
    }

    Window.scroll_into_view("choice-{choice.name}")
  }

  <label class="choice" id="choice-{choice.name}">
    if choice.question.takes_several {
      <input
        type="checkbox"
        checked={@is_ticked}
        on.change={if checked { tick() } else { pad.withdraw(Answer { stop, choice }) }}
      />
    } else {
      <input type="radio" name={choice.question.name} checked={@is_ticked} on.change={tick()}/>
    }
    if choice.question == :beneath { <img src="./pictures/{choice.name}.svg" alt=""/> }
    <span>{choice.label}</span>
  </label>
}
