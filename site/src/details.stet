// What the surveyor writes down: which tree it is, and whose. All of it is optional.
import page
import ./pad { change_details }

pub view DetailFields() {
  live details = pad.job.details

  <div class="fields">
    <label>
      "Customer's name"
      <Input
        autocomplete="off"
        text={@details.customer}
        on.write={change_details(it => it.customer = copy value)}
      />
    </label>
    <label>
      "Price quoted"
      <Input
        placeholder="Such as £640 + VAT"
        text={@details.price}
        on.write={change_details(it => it.price = copy value)}
      />
    </label>
    <label class="whole">
      "Site address"
      <Input
        autocomplete="off"
        text={@details.address}
        on.write={change_details(it => it.address = copy value)}
      />
    </label>
    <label class="whole">
      "Notes for the crew"
      <Textarea
        placeholder="The dog, the gate code, where to park"
        text={@details.notes}
        on.write={change_details(it => it.notes = copy value)}
      />
    </label>
  </div>
}

pub view TreeName() {
  <label>
    "Which tree"
    <Input
      placeholder="Such as the beech by the back wall"
      text={pad.tree.name}
      on.write={pad.name_tree(value)}
    />
  </label>
}

view Input(text: Str, on.write: Text, ...input) {
  live field = renewed_field(text, on.write: on.write(value))

  <input ... id={@field.id} key={@field.id} value={text} on.input={@field.write(value)}/>
}

view Textarea(text: Str, on.write: Text, ...textarea) {
  live field = renewed_field(text, on.write: on.write(value))

  <textarea
    ...
    id={@field.id}
    key={@field.id}
    value={text}
    on.input={@field.write(value)}
  ></textarea>
}

// The browser would replay old typing on top of what another tab has written in a field, and only
// forgets it with the field itself. So the id changes then, for use as the field's key.
helper renewed_field(text: Str, on.write: Text) {
  pub var id: HtmlName = "field-{page.uuid()}"
  var expected: Text = text

  pub fn write(typed: Str) {
    @expected = typed
    on.write(typed)
  }

  task renew {
    restart on text

    if text == @expected { return }
    had_focus = Window.find("#{@id}", "id").any(((_, has_focus)) => has_focus)
    (@id, @expected) = ("field-{page.uuid()}", text)
    if had_focus {
      Window.focus(@id)
      Window.place_caret(@id, text)
    }
  }
}
