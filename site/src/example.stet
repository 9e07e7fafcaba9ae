// A finished survey of a made-up garden, for someone who has no tree to hand.
import ./book { Details, Job }
import ./garden { Garden }
import ./questions { Choice, Stop }
import ./survey { Answer, Survey }

const walk: List<(Stop, List<Choice>)> = [
  (:work, [:reduce, :tall]),
  (:north, [:greenhouse, :heavy, :own_anchor]),
  (:east, [:fence, :fence_stays, :light, :own_anchor]),
  (:south, [:pavement, :pavement_closed]),
  (:west, [:lawn]),
  (:overhead, [:no_wires]),
  (:access, [:side_gate, :leave_logs]),
]

const details = Details {
  customer: "Mrs Achebe (example)",
  address: "4 Mill Lane, Nether Coombe",
  price: "£980 + VAT",
  notes: "Find the tortoise before starting.",
}

pub fn job() -> Job {
  var survey = Survey()
  for (stop, choices) in walk {
    for choice in choices { survey.give(Answer { stop, choice }) }
  }

  Job { details, garden: Garden.of_one_tree("Copper beech on the corner", survey) }
}
