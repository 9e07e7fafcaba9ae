// What the surveyor writes down: which tree it is, and whose. All of it is optional.
import ./pad { change_details }

pub view DetailFields() {
  live details = pad.job.details

  <div class="fields">
    <label>
      "Customer's name"
      <input
        autocomplete="off"
        value={@details.customer}
        on.input={change_details(it => it.customer = copy value)}
      />
    </label>
    <label>
      "Price quoted"
      <input
        placeholder="Such as £640 + VAT"
        value={@details.price}
        on.input={change_details(it => it.price = copy value)}
      />
    </label>
    <label class="whole">
      "Site address"
      <input
        autocomplete="off"
        value={@details.address}
        on.input={change_details(it => it.address = copy value)}
      />
    </label>
    <label class="whole">
      "Notes for the crew"
      <textarea
        placeholder="The dog, the gate code, where to park"
        value={@details.notes}
        on.input={change_details(it => it.notes = copy value)}
      ></textarea>
    </label>
  </div>
}

pub view TreeName() {
  <label>
    "Which tree"
    <input
      placeholder="Such as the beech by the back wall"
      value={pad.tree.name}
      on.input={pad.name_tree(value)}
    />
  </label>
}
