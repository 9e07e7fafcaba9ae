// A tree surgeon's site survey, beside the job sheet that it fills in.
import icons { Icon }
import site
import widgets/dialog
import widgets/toasts
import ./book { Book, Job }
import ./copies
import ./example
import ./garden { Garden }
import ./job_book { JobBook }
import ./pad
import ./plan { Shadings }
import ./printing
import ./sheet { Sheet }
import ./walk { Walk }

// A garden may have no signal, so the page keeps a copy of itself.
const config = site.Config {
  base: "./",
  offline: site.Offline {
    files: [
      "icon.svg", "pictures/beds.svg", "pictures/cars.svg", "pictures/fence.svg",
      "pictures/greenhouse.svg", "pictures/lawn.svg", "pictures/limb.svg", "pictures/neighbour.svg",
      "pictures/pavement.svg", "pictures/pond.svg", "pictures/road.svg", "pictures/shed.svg",
      "pictures/tree.svg", "pictures/truck.svg", "pictures/worker.svg",
    ],
  },
}

// Nothing on the page removes a job from the book, or a tree from a job, without asking first.
claim before Book.remove(_) { dialog.confirm returned true }
claim before Garden.remove(_) { dialog.confirm returned true }
claim never uses Garden.remove except [Garden.remove_as_seen]

// Nothing else can save, and none of these lets its caller get at the book, or at a second job.
claim never uses Storage.set except [
  pad.save_open_job,
  pad.save_new_job,
  pad.delete_job,
  pad.save_again,
  pad.save_job_number,
  pad.save_newest_seen,
  pad.save_place,
]

view Page() {
  live crew_copy = copies.for_crew(pad.job_number, pad.job)

  <div class="desk light">
    <header>
      <hgroup>
        <h1>"Where the Branches Land"</h1>
        <p>
          "A tree surgeon's site survey. Walk round the tree, and the crew's job sheet fills itself in."
        </p>
      </hgroup>
      <Toolbar/>
    </header>
    if pad.broken_book_warning is some(warning) {
      <p class="alert danger" role="alert">{warning}</p>
    }
    <main>
      <Walk/>
      <Sheet
        id="sheet"
        contents={@crew_copy}
        here={pad.place}
        on.visit={walk.show(value)}
        on.print={printing.send(value)}
      />
    </main>
    // This is only seen on paper, so the screen keeps its place while a tree's page is printed.
    if printing.waiting_tree_number is some(tree_number) {
      <div class="climbers-copy">
        <Sheet contents={copies.for_climber(pad.job_number, pad.job, tree_number)}/>
      </div>
    }
    <Shadings/>
    <dialog.ConfirmDialog/>
    <toasts.ToastList/>
  </div>
}

view Toolbar() {
  var is_book_open = false

  <div class="toolbar">
    <button on.click={pad.start_job(example.job())}>
      <Icon name={icons.tree_deciduous}/>"Example"
    </button>
    <button on.click={pad.start_job(Job())}><Icon name={icons.plus}/>"New job"</button>
    <button on.click={@is_book_open = true}><Icon name={icons.book_open}/>"Jobs"</button>
    <button on.click={printing.send(none)}><Icon name={icons.printer}/>"Print"</button>
  </div>
  if @is_book_open { <JobBook on.close={@is_book_open = false}/> }
}
