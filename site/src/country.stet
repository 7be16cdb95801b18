// The country lanes. Each line of a grade's file is a lane, written as the town's streets are, with
// # for a drain cover. They're written out so that no change to the game can change them.
import ./drum { blank }
import ./lane { Grade, Lane }
import ./stock
import ./street { Piece, Street }

const gentle: Str = embed "lanes/gentle.txt"
const middling: Str = embed "lanes/middling.txt"
const stiff: Str = embed "lanes/stiff.txt"

table lanes_of(grade: Grade) -> Str {
  :gentle   => gentle
  :middling => middling
  :stiff    => stiff
}

pub fn street_of(lane: Lane) -> Street {
  line = lanes_of(lane.grade).lines()[lane.number - 1]
  var pieces = List<Piece>()
  for word in line.words() {
    pieces.push(
      if word == "#" { :drain } else { :poster(word, stock.clue_for(word.upper_ascii())) }
    )
  }

  Street(lane.name(), answer_to(line, lane.grade.slots), pieces)
}

// The drum that prints the line's small letters.
fn answer_to(line: Str, slots: Size) -> Text {
  var letters = List.filled(slots, blank)
  for position, square in line.replace(" ", "").bytes {
    if square is 'a'..='z' { letters[position % slots] = square }
  }

  letters.upper_ascii().utf8_lossy()
}
