// A tree surgeon's site survey, beside the job sheet that it fills in.
import ./pad
import ./sheet { Sheet }
import ./walk { Walk }

view Page() {
  <div class="desk light">
    <header>
      <hgroup>
        <h1>"Where the Branches Land"</h1>
        <p>"Walk round the tree once, and the crew loads the truck once."</p>
      </hgroup>
    </header>
    if pad.is_unreadable {
      <p class="alert danger" role="alert">
        "The jobs that were saved in this browser couldn't be read, so this is a fresh book."
      </p>
    }
    <main>
      <Walk/>
      <Sheet number={pad.number} job={pad.job} here={pad.stop} on.visit={walk.show(value)}/>
    </main>
  </div>
}
