// Says what the last change did to the loading list, which is often out of sight.
import ./kit { Item }
import ./loading { Difference }
import ./wording

pub view News(difference: Difference, is_numbered: Bool) {
  <div class="news" role="status">
    if difference != Difference {} {
      // A long note scrolls, and a new one starts at its top.
      <div class="note" role="group" aria-label="Note of the change" tabindex="0" key={difference}>
        if not difference.added.is_empty() {
          <p class="added"><b>"Added"</b>" {labels(difference.added)}"</p>
        }
        if not difference.removed.is_empty() {
          <p class="removed"><b>"Taken off"</b>" {labels(difference.removed)}"</p>
        }
        for line in difference.kept {
          why = if is_numbered {
            wording.tags(line.tree_numbers)
          } else {
            wording.reasons(line.reasons, false)
          }
          <p class="kept"><b>"Kept"</b>" {line.item.label}: {why}"</p>
        }
      </div>
    }
  </div>
}

fn labels(items: [Item]) -> Text { items.map(item => item.label).join(" · ") }
