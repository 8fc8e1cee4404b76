// All that the galley manager has entered, and the headcounts that follow from it.
import ./calendar { Day, minute_of }
import ./crews { Crew }
import ./galley { Galley, Meal }

pub data Plan { galley: Galley, crews: List<Crew> = [] }

// The number of people who are aboard and awake when a meal is served.
pub fn Plan.diners(self, day: Day, meal: Meal) -> Int {
  at = minute_of(day, @galley.time_of(meal))
  @crews.sum(crew => {
    if crew.shift_at(at) is some(shift) and @galley.is_awake(shift, meal) { crew.people } else { 0 }
  })
}
