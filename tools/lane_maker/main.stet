// Prints fair lanes of the grade that it's given, in the form that site/src/lanes has.
//
// What it finds depends on the stock and the word list. Lanes must never change, so this is kept to
// show where they came from, and for a new grade. Don't use it to write an existing grade again.
import random { Rng }
import /site/src/lane { Grade, last_number }
import /site/src/stock

const word_list: Str = embed "../../site/src/words.txt"
const listed = word_list.words().list()

// A lane may have 20, so this leaves room for the word list to grow.
const most_drums = 12

// These stand in for lanes that are struck out because the drum happens to spell something rude.
const spares = 50

// Each of these has the places in a word where there are to be holes.
const cuts: List<List<Int>> = [
  [0, 1], [0, 2], [1, 2], [0, 3], [1, 3], [2, 3], [0, 4], [1, 4], [2, 4], [3, 4], [0, 1, 2],
  [0, 1, 3], [0, 2, 3], [1, 2, 3], [0, 1, 4], [0, 2, 4], [1, 2, 4], [0, 3, 4], [1, 3, 4], [2, 3, 4],
]

data Poster { word: Text, cut: List<Int>, start: Int, follows_drain: Bool }

// For each slot, this has its letter, or 0 if that hasn't been settled.
type Drum = List<u8>

table shapes(grade: Grade) -> List<(Int, Int)> {
  :gentle   => [(4, 0), (5, 0)]
  :middling => [(5, 1), (6, 1)]
  :stiff    => [(7, 2), (7, 3)]
}

fn main() {
  grade = Grade.from_name(Env.args().first() else "") else panic("give a grade, such as gentle")
  var rng = random.new(grade.slots), uses = Map<Text, Int>(), answers = Set<List<Text>>()
  for _ in 0..last_number + spares {
    (poster_count, drain_count) = shapes(grade)[rng.below(2)]
    loop {
      // The words that have been used least are tried first, so that the whole stock gets a turn.
      var words = copy stock.words
      rng.shuffle(edit words)
      words.sort_by(word => (uses.get(word) else 0) / 3)
      var gaps = List.filled_by(poster_count - 1, gap => gap < drain_count)
      rng.shuffle(edit gaps)

      var search = Search { words, follows_drain: [false] + gaps }
      if not search.lay(edit rng, List.filled(grade.slots, u8(0)), 0) { continue }
      answer = search.laid.map(poster => copy poster.word).sorted()
      if answers.has(answer) { continue }

      for word in answer { uses.get_or_insert(word, 0) += 1 }
      answers.add(answer)
      Console.print(search.laid.map(written).join(" "))
      break
    }
  }
}

data Search {
  words: List<Text>,
  follows_drain: List<Bool>,
  laid: List<Poster> = [],

  // A bad start is quicker to drop than to rule out.
  tries_left: Int = 200,
}

// Lays the rest of the posters from `end` on, trying each cut with the first word that suits it.
fn Search.lay(edit self, edit rng: Rng, drum: Drum, end: Int) -> Bool {
  if rows_on_a_phone(@laid) > 3 { return false }
  follows_drain = copy @follows_drain.get(@laid.size) else return is_fair(@laid, drum.size)
  start = if follows_drain { end + 1 } else { end }
  reached = holes_in_slots(@laid, drum.size)
  holes_to_come = 3 * (@follows_drain.size - @laid.size - 1)

  for cut in rng.sample(cuts, cuts.size) {
    if @tries_left == 0 or holes_wanted(reached, cut, start) > holes_to_come { continue }
    word = copy @first_fit(drum, cut, start) else continue
    poster = Poster { word, cut, start, follows_drain }
    @tries_left -= 1
    @laid.push(poster)
    if @lay(edit rng, set_for(copy drum, poster, word), start + word.size) { return true }
    _ = @laid.pop()
  }

  false
}

fn Search.first_fit(self, drum: Drum, cut: [Int], start: Int) -> Text? {
  @words.first_where(
    word => cut.size < word.size
      and cut[cut.size - 1] < word.size
      and suits(drum, word, cut, start)
      and not @laid.any(poster => poster.word == word)
  )
}

fn suits(drum: Drum, word: Str, cut: [Int], start: Int) -> Bool {
  cut.all(at => drum[(start + at) % drum.size] == 0 or drum[(start + at) % drum.size] == word[at])
}

fn set_for(take drum: Drum, poster: Poster, word: Str) -> Drum {
  size = drum.size
  for at in poster.cut { drum[(poster.start + at) % size] = word[at] }
  drum
}

fn holes_in_slots(posters: [Poster], slots: Size) -> List<Int> {
  var reached = List.filled(slots, 0)
  for poster in posters {
    for at in poster.cut { reached[(poster.start + at) % slots] += 1 }
  }

  reached
}

// How many more holes it would take, after this cut, for all but two slots to have two each.
fn holes_wanted(reached: [Int], cut: [Int], start: Int) -> Int {
  var counts: List<Int> = reached
  for at in cut { counts[(start + at) % reached.size] += 1 }
  counts.sum(count => max(0, 2 - count)) - min(2, counts.count(count => count < 2))
}

fn is_fair(posters: [Poster], slots: Size) -> Bool {
  reached = holes_in_slots(posters, slots)
  posters.all(poster => poster.cut.any(at => reached[(poster.start + at) % slots] > 1))
    and winning_drums(posters, posters.map(candidates), List.filled(slots, u8(0))) <= most_drums
}

// These are sheet.css's pixels in a window that's 390 wide, with every letter as wide as a W.
fn rows_on_a_phone(posters: [Poster]) -> Int {
  var widths = List<Int>(), rows = 1, used = 0
  for poster in posters {
    if poster.follows_drain { widths.push(24) }
    widths.push(13 + 20 * poster.word.size + 5 * poster.cut.size)
  }

  for width in widths {
    if used + width > 386 { (rows, used) = (rows + 1, 0) }
    used += width
  }

  rows
}

fn candidates(poster: Poster) -> List<Text> {
  listed.filter(word => has_printed_letters(poster, word)).map(word => "{word}")
}

fn has_printed_letters(poster: Poster, word: Str) -> Bool {
  if word.size != poster.word.size { return false }
  for at, letter in word.bytes {
    if letter != poster.word[at] and not poster.cut.has(at) { return false }
  }

  true
}

fn winning_drums(posters: [Poster], choices: [List<Text>], drum: Drum) -> Int {
  poster = posters.first() else return 1
  var count = 0
  for word in choices[0] {
    if count <= most_drums and suits(drum, word, poster.cut, poster.start) {
      count += winning_drums(posters[1..], choices[1..], set_for(copy drum, poster, word))
    }
  }

  count
}

fn written(poster: Poster) -> Text {
  var text = if poster.follows_drain { "# " } else { "" }
  for at, letter in poster.word.bytes {
    text.push_char(Char(if poster.cut.has(at) { letter - 'A' + 'a' } else { letter }))
  }

  text
}
