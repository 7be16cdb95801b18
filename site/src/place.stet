// Where the player can be: in one of the town's streets, counting from 0, or in a country lane.
import ./country
import ./lane { Lane }
import ./street { Street }
import ./town

pub type Place = town(number: Int) | country(lane: Lane)

pub fn Place.street(self) -> Street {
  match self {
    :town(number) => town.streets[number]
    :country(lane) => country.street_of(lane)
  }
}

// A new player's save names no place, so they start in the first street.
pub fn Place.named(name: Str) -> Place {
  if Lane.named(name) is some(lane) { return :country(lane) }
  :town(town.streets.find_where(it => it.name == name) else 0)
}

pub fn Place.address(self) -> Href {
  match self {
    :town(_) => "/"
    :country(lane) => "/?lane={lane.slug()}"
  }
}
