import ./questions { Choice, Stop }
import ./survey { Answer, Survey }

// Gives each stop's choices in order, and fails the test if one of them wasn't asked for.
pub fn surveyed(stops: [(Stop, List<Choice>)]) -> Survey {
  var survey = Survey()
  for (stop, choices) in stops {
    for choice in choices {
      survey.give(Answer { stop, choice })
      expect survey.has(stop, choice)
    }
  }

  survey
}
