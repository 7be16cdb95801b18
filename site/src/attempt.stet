// A go at one street, with the drum as the player has set it, and what it has printed so far.
import ./cursor { Cursor }
import ./drum { Drum, Letter, blank }
import ./street { Street }
import ./words

// The steamroller waits this many squares before the road's first, and runs on past its last.
const run_up = 2.2
const run_off = 7.0

pub type Adjustment = choose(Cursor) | step(Int) | write(Letter) | erase | empty

// What has come up on a poster.
pub type Growth = bare | plant(word: Text) | weed(word: Text)

pub type Attempt {
  pub readonly street: Street,
  pub readonly drum: Drum,
  pub readonly cursor: Cursor = :slot(0),
  has_just_typed: Bool = false,

  // During a drive, this is the square that the drum is over.
  travel: F64? = none,

  // The words of the latest drive. A poster stays printed for as long as its word is left alone.
  pub readonly printed: List<Text>,
}
  claim @drum.slots.size == @street.road.drum_size
  claim if @travel is not none { @printed == @street.words(@drum) }
  claim every method { @street == old @street }

pub fn Attempt.new(street: Street, letters: Str, printed: [Text]) -> Attempt {
  claim result.street == street and result.printed == printed and not result.is_driving()
  claim result.drum == Drum.spelled(letters, street.road.drum_size)

  Attempt { street, drum: Drum.spelled(letters, street.road.drum_size), printed }
}

// Takes up what's been saved, unless a drive is under way.
pub fn Attempt.restore(edit self, letters: Str, printed: [Text]) {
  claim if old @is_driving() {
    identical(self, old self)
  } else {
    identical(self, Attempt {
      ..old self,
      drum: Drum.spelled(letters, @street.road.drum_size),
      printed,
    })
  }

  if @is_driving() { return }
  @drum = Drum.spelled(letters, @street.road.drum_size)
  @printed = printed
}

pub fn Attempt.chosen_slot(self) -> Size { @cursor.slot_on(@street.road) }

pub fn Attempt.adjust(edit self, adjustment: Adjustment) {
  // A drive prints one ring of letters, so nobody can swap them on the way.
  claim if old @is_driving() { @drum == old @drum }

  // A letter goes in the chosen slot and no other, and moving the cursor changes no letter.
  claim if adjustment is :write(letter) and not old @is_driving() {
    every slot, before in old @drum.slots {
      @drum.slots[slot] == if slot == old @chosen_slot() { some(letter) } else { before }
    }
  }

  claim if adjustment is :choose(_) | :step(_) { @drum == old @drum }

  // Erasing empties one slot, which the cursor is then on, and clearing empties them all.
  claim if adjustment is :erase and not old @is_driving() {
    every slot, before in old @drum.slots {
      @drum.slots[slot] == if slot == @chosen_slot() { none } else { before }
    }
  }

  claim if adjustment is :empty and not old @is_driving() {
    every letter in @drum.slots { letter is none }
  }

  // The slot that's touched is the one that's chosen.
  claim if adjustment is :choose(cursor) { @cursor == cursor }
  claim if adjustment is :choose(:slot(slot)) { @chosen_slot() == slot }

  // A letter that's typed at a hole lands in that very hole.
  claim if adjustment is :write(letter)
      and (old @cursor) is :hole(position)
      and @street.road.squares.get(position) is some(:hole)
      and not old @is_driving() {
    @street.road.roll(@drum)[position] == letter
  }

  // Nothing is printed, and so nothing is won, without a drive.
  claim @printed == old @printed and @is_driving() == old @is_driving()

  if @is_driving() and adjustment is not :choose(_) { return }
  match adjustment {
    :choose(cursor) => @cursor = cursor
    :step(steps) => @step(steps)
    :write(letter) => {
      @drum.set(@chosen_slot(), letter)
      @step(1)
    }
    :erase => {
      // This takes out the letter that was just typed, or else the chosen one, or the one before.
      if @has_just_typed or @drum.slots[@chosen_slot()] is none { @step(-1) }
      @drum.set(@chosen_slot(), none)
    }
    :empty => {
      @drum = Drum.empty(@street.road.drum_size)
      @cursor = :slot(0)
    }
  }

  @has_just_typed = adjustment is :write(_)
}

fn Attempt.step(edit self, steps: Int) { @cursor = @cursor.moved(@street.road, steps) }

pub fn Attempt.is_driving(self) -> Bool { @travel is not none }

pub fn Attempt.position(self) -> F64 { @travel else -run_up }

// The square that the drum is nearest to, or none if it's off the end of the posters.
pub fn Attempt.square_underneath(self) -> Size? {
  nearest = try Size.of(try @position().round().to_int())
  if nearest < @street.road.squares.size { nearest } else { none }
}

pub fn Attempt.set_off(edit self) {
  claim @is_driving() and @drum == old @drum and @printed == @street.words(@drum)

  // It starts short of the first square.
  claim @position() < 0.0

  @travel = -run_up
  @printed = @street.words(@drum)
}

pub fn Attempt.advance(edit self, squares: F64) {
  claim @drum == old @drum and @printed == old @printed

  // It goes just as far as it's told, never parks short of the road's end, and never starts itself.
  claim if (old @travel) is some(before) {
    if @travel is some(after) {
      after == before + squares
    } else {
      not (before + squares < F64(@street.road.squares.size))
    }
  } else {
    @travel is none
  }

  reached = (@travel else return) + squares
  @travel = if reached < F64(@street.road.squares.size) + run_off { reached } else { none }
}

// For each square, whether the drum has printed what it says now.
pub fn Attempt.ink(self) -> List<Bool> {
  spec spelled = @street.words(@drum)
  claim never panics
  claim result.size == @street.road.squares.size
  claim every number, poster in @street.posters {
    every position in poster.start..poster.end {
      result[position]
        == if @travel is some(travel) {
          travel >= F64(position)
        } else {
          @printed.get(number) == spelled[number]
        }
    }
  }

  var ink = List.filled(@street.road.squares.size, false)
  for number, word in @street.words(@drum) {
    if @printed.get(number) != word { continue }
    poster = @street.posters[number]
    for position in poster.start..poster.end { ink[position] = @has_reached(position) }
  }

  ink
}

// Something comes up on each poster as soon as the drum has reached its last letter.
pub fn Attempt.growth(self) -> List<Growth> {
  spec spelled = @street.words(@drum)
  claim never panics
  claim result.size == spelled.size
  claim every number, growth in result {
    match growth {
      :plant(word) =>
        word == spelled[number] and words.is_listed(word) and not words.is_coarse(word)
      :weed(word) =>
        word == spelled[number] and (not words.is_listed(word) or words.is_coarse(word))
      :bare => @is_driving() or @printed.get(number) != spelled[number]
    }
  }

  claim every number, poster in @street.posters {
    (result[number] is not :bare)
      == if @travel is some(travel) {
        travel >= F64(poster.end - 1)
      } else {
        @printed.get(number) == spelled[number]
      }
  }

  var growth = List<Growth>()
  for number, word in @street.words(@drum) {
    is_printed = @printed.get(number) == word and @has_reached(@street.posters[number].end - 1)
    growth.push(
      if not is_printed { :bare } else if words.grows(word) { :plant(word) } else { :weed(word) }
    )
  }

  growth
}

// The weeds that are up, have all their letters and aren't coarse, in street order.
pub fn Attempt.weeds_to_name(self) -> List<Text> {
  claim every word: Text {
    result.has(word)
      == (@growth().has(:weed(word)) and not word.has('_') and not words.is_coarse(word))
  }

  // Nobody is told that the list lacks a listed word, or has a coarse one said back to them.
  claim every word in result { not words.is_listed(word) and not words.is_coarse(word) }

  var weeds = List<Text>()
  for growth in @growth() {
    if growth is :weed(word) and not word.has(blank) and not words.is_coarse(word) {
      weeds.push(word)
    }
  }

  weeds
}

pub fn Attempt.has_coarse_weed(self) -> Bool {
  claim result == any word: Text { words.is_coarse(word) and @growth().has(:weed(word)) }

  @growth().any(growth => growth is :weed(word) and words.is_coarse(word))
}

// A street is in bloom while it's solved, its words are printed and the steamroller is parked. That
// ends when a word changes, though the street stays won. A coarse weed doesn't prevent it, since a
// drum that could once win a street must still win it.
pub fn Attempt.is_in_bloom(self) -> Bool {
  // No street blooms with nonsense in it, and every drive that printed only listed words does.
  claim if result { @street.is_solved_by(@drum) }
  claim if not @is_driving() and @printed == @street.words(@drum) {
    result == @street.is_solved_by(@drum)
  }

  // The right letters aren't enough until they've been printed.
  claim if result { @travel is none }
  claim if result {
    every number, word in @street.words(@drum) { @printed.get(number) == word }
  }

  not @is_driving() and @growth().all(growth => growth is not :bare) and @street.is_solved_by(@drum)
}

fn Attempt.has_reached(self, position: Int) -> Bool {
  not @is_driving() or @position() >= F64(position)
}
