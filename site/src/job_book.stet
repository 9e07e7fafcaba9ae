// The dialog that lists the saved jobs, to open or delete.
import fields
import icons { Icon }
import locale
import time
import extra/data_table
import widgets/dialog
import ./book { Job }
import ./pad
import ./verdicts { Stamp }
import ./wording

// A job that can't be read has no stamp.
data Row {
  number: Int,
  serial: Text,
  trees: Text = "",
  customer: Text,
  address: Text = "",
  surveyed_on: time.Date? = none,
  stamp: Stamp? = none,
}

pub Row is fields.Fields

fn row_for(number: Int, job: Job) -> Row {
  count = job.garden.trees.size
  Row {
    number,
    serial: wording.serial(number),
    trees: if count > 1 { "{count} trees" } else { "" },
    customer: if job.details.customer.is_blank() { "No name yet" } else { job.details.customer },
    address: job.details.address,
    surveyed_on: job.surveyed_on,
    stamp: verdicts.stamp(job.garden),
  }
}

fn damaged_row(number: Int) -> Row {
  Row { number, serial: wording.serial(number), customer: "Can't be read" }
}

pub view JobBook(on.close) {
  live columns = [
    data_table.column("serial", "Job", also_shows: ["trees"]),
    data_table.column("customer", "Customer", cell_class: "wrap", also_shows: ["address"]),
    data_table.column("surveyed_on", "Surveyed"),
    data_table.column("stamp", "Stamp", searchable: false),
    data_table.actions_column("Actions", width: 130),
  ]
  live rows =
    pad.jobs.map((number, job) => row_for(number, job)) + pad.damaged_numbers.map(damaged_row)
  live table = data_table.table(@rows, row => row.serial, @columns, default_sort: "-serial")

  <dialog.Dialog class="job-book" aria-label="Job book" on.close={on.close()}>
    <header>
      <h2>"Job book"</h2>
      <button class="ghost icon" aria-label="Close" on.click={on.close()}>
        <Icon name={icons.x}/>
      </button>
    </header>
    <data_table.Search table={@table}/>
    <data_table.Table table={@table} label="Jobs">
      view cell(row, field) {
        match field {
          "serial" => <div>"{row.serial} " <small>{row.trees}</small></div>
          "surveyed_on" => if row.surveyed_on is some(day) { "{locale.date(day)}" }
          "customer" => <div>"{row.customer} " <small>{row.address}</small></div>
          "stamp" => if row.stamp is some(stamp) { <StampBadge stamp={stamp}/> }
          else => <Actions row={row} on.open={on.close()}/>
        }
      }
    </data_table.Table>
    if @table.page_count > 1 { <data_table.Footer table={@table}/> }
    <small>"Jobs are kept in this browser, and aren't sent anywhere."</small>
  </dialog.Dialog>
}

view StampBadge(stamp: Stamp) {
  <div>
    <span class="badge" class.danger={stamp.is_hold} class.success={stamp == :ready}>
      {stamp.title}
    </span>
    <small>" {stamp.detail}"</small>
  </div>
}

view Actions(row: Row, on.open) {
  <div class="actions">
    if pad.jobs.has(row.number) {
      <button
        class="small"
        aria-label="Open {row.serial}"
        on.click={
          pad.open_job(row.number)
          on.open()
        }
      >
        "Open"
      </button>
    }
    <button class="small ghost icon" aria-label="Delete {row.serial}" on.click={ask_to_delete(row)}>
      <Icon name={icons.trash_2}/>
    </button>
  </div>
}

action ask_to_delete(row: Row) {
  skip if running

  detail = "Its survey and its sheet can't be brought back."
  if await dialog.confirm(
    "Delete job {row.serial}?",
    detail,
    accept: "Delete",
    is_destructive: true,
  ) {
    pad.delete_job(row.number)
  }
}
