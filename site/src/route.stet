// The order of the walk: round each tree in turn, and then back to the truck.
import ./garden { Garden }
import ./questions { Stop }

// At Access and Details, the tree is the one that the surveyor was at last.
pub data Place { tree_number: Int, stop: Stop }

// Coming from the truck, a tree begins at Work.
pub fn Place.at_tree(self, tree_number: Int) -> Place {
  Place { tree_number, stop: if @stop.is_at_tree() { @stop } else { :work } }
}

fn places(garden: Garden, here: Place) -> List<Place> {
  claim every it: Place {
    result.has(it)
      == if it.stop.is_at_tree() {
        garden.trees.has(it.tree_number)
      } else {
        it.tree_number == here.tree_number
      }
  }

  var found = List<Place>()
  numbers = garden.numbers()
  for done, tree_number in numbers {
    invariant every it: Place {
      found.has(it) == (it.stop.is_at_tree() and numbers[..done].has(it.tree_number))
    }

    found += Stop.all.filter(stop => stop.is_at_tree()).map(stop => Place { tree_number, stop })
  }

  found + [Place { ..here, stop: :access }, Place { ..here, stop: :details }]
}

// The place that's so many stops further on, or further back if `stops` is negative.
pub fn step(garden: Garden, here: Place, stops: Int) -> Place? {
  all = places(garden, here)
  all.get((try all.find(here)) + stops)
}

pub fn unfinished(garden: Garden, here: Place) -> List<Place> {
  places(garden, here).filter(it => not garden.survey_at(it.tree_number, it.stop).is_done(it.stop))
}
