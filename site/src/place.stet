// Where the player can be: in one of the town's streets, counting from 0, or in a country lane.
import ./country
import ./lane { Grade, Lane }
import ./lane_progress
import ./progress { Progress }
import ./street { Street }
import ./town
import ./town_progress

pub type Place = town(number: Int) | country(lane: Lane)

pub fn Place.street(self) -> Street {
  match self {
    :town(number) => town.streets[number]
    :country(lane) => country.street_of(lane)
  }
}

// A new player's save names no place, so they start in the first street.
pub fn Place.named(name: Str) -> Place {
  if Lane.named(name) is some(lane) { return :country(lane) }
  :town(town.streets.find_where(it => it.name == name) else 0)
}

// What follows a win. It never leads from the town to a lane, or from one grade to another.
pub type Sequel = next_street(number: Int) | next_lane(Lane) | town_won | grade_won(Grade)

pub fn Place.sequel(self, progress: Progress) -> Sequel {
  match self {
    :town(here) => :next_street(town_progress.next_to_win(progress, here) else return :town_won)
    :country(here) =>
      :next_lane(lane_progress.next_to_win(progress, here) else return :grade_won(here.grade))
  }
}
