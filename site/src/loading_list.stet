// The sheet's loading list, with a box for the crew to tick beside each item.
import ./garden { Garden }
import ./kit { Kind }
import ./loading
import ./wording

pub view LoadingList(garden: Garden, is_numbered: Bool) {
  live lines = loading.list(garden)

  if @lines.is_empty() {
    <p class="blank">
      "Nothing to load yet. Each answer adds the kit that it calls for, and says why."
    </p>
  }
  <div class="kinds">
    for kind in Kind.all if @lines.any(line => line.item.kind == kind) {
      <h4>{kind.heading}</h4>
      <ul data-kind={kind}>
        for line in @lines if line.item.kind == kind {
          <li class="carbon" data-item={line.item}>
            <strong class="item">{line.item.label}</strong>
            <p class="reason">
              "{line.item.purpose}: {wording.reasons(line.reasons, is_numbered)}"
            </p>
          </li>
        }
      </ul>
    }
  </div>
}
