// Where the next letter goes. Typing runs round the drum or along the holes, whichever was touched.
import ./road { Road }

pub type Cursor = slot(Size) | hole(position: Size)

pub fn Cursor.slot_on(self, road: Road) -> Size {
  match self {
    :slot(slot) => slot
    :hole(position) => road.slot_at(position)
  }
}

// Moves by this many slots or holes, and comes round again at either end.
pub fn Cursor.moved(self, road: Road, steps: Int) -> Cursor {
  match self {
    :slot(slot) => :slot((slot + steps).floor_mod(road.drum_size))
    :hole(position) => {
      holes = road.holes()
      index = holes.find(position) else panic("the cursor isn't on a hole")
      :hole(holes[(index + steps).floor_mod(holes.size)])
    }
  }
}
