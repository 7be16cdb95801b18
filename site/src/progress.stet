// What the browser remembers between visits.
import json { Json }
import ./words

pub table Prize | place: Str | title: Str {
  first         | "1st"      | "First prize"
  second        | "2nd"      | "Second prize"
  third         | "3rd"      | "Third prize"
}

pub Prize is Json

table prize_for(clues_taken: Size) -> Prize {
  0     => :first
  1..=2 => :second
  else  => :third
}

pub data Visit {
  letters: Text = "",
  printed: List<Text> = [],

  // These are the numbers of the posters whose clues have been read.
  clues: List<Int> = [],
  prize: Prize? = none,
}

pub Visit is Json

fn Visit.judge(edit self, is_solved: Bool) {
  // Playing on in a street that's been won can never cost its rosette.
  claim if old @prize is not none { @prize == old @prize }
  claim if old @prize is none { (@prize is not none) == is_solved }

  if is_solved and @prize is none { @prize = prize_for(@clues.size) }
}

// Streets go by their names here, so that new ones can be put anywhere in the town.
pub type Progress {
  pub readonly street: Text = "",
  visits: Map<Text, Visit> = Map(),
  pub readonly album: List<Text> = [],
}
  // These are rules about changes, and not about the value. A save that broke a rule about the
  // value would be thrown away whole, so taking a word off the list could cost a player everything.
  claim every method { keeps_rosettes(old self, self) }
  claim every method { keeps_packets(old @album, @album) }
  claim every method { adds_only_new_plants(old @album, @album) }

pub Progress is Json

// No rosette is taken away or swapped.
spec fn keeps_rosettes(before: Progress, after: Progress) -> Bool {
  every street, visit in before.visits {
    visit.prize is none or after.visit(street).prize == visit.prize
  }
}

// No seed packet is lost or moved.
spec fn keeps_packets(before: [Text], after: [Text]) -> Bool {
  every number, word in before { after.get(number) == word }
}

// Each new packet has a listed word that isn't coarse, and that no earlier packet has.
spec fn adds_only_new_plants(before: [Text], after: [Text]) -> Bool {
  every added in before.size..after.size {
    words.is_listed(after[added])
      and not words.is_coarse(after[added])
      and every earlier in 0..added { after[earlier] != after[added] }
  }
}

pub fn Progress.new() -> Progress {
  claim result.album.is_empty() and every street: Text { not result.is_won(street) }

  Progress {}
}

pub fn Progress.visit(self, street: Str) -> Visit { @visits.get(street) else Visit {} }

// A street is won, for good, once it has a rosette. The town's list calls that "in bloom" too,
// though it doesn't depend on the drum, as Attempt.is_in_bloom does.
pub fn Progress.is_won(self, street: Str) -> Bool { @visit(street).prize is not none }

// The player is still in the same street, and what's known of every street but one is as it was.
spec fn keeps_other_streets(before: Progress, after: Progress, street: Str) -> Bool {
  after.street == before.street and every other: Text {
    other == street or after.visits.get(other) == before.visits.get(other)
  }
}

pub fn Progress.move_to(edit self, street: Str) {
  claim identical(self, Progress { ..old self, street })

  @street = street
}

pub fn Progress.take_clue(edit self, street: Str, poster: Int) {
  // A clue counts once, however often it's asked for, and only against its own street.
  spec before = old @visit(street)
  claim @visit(street).clues
    == if before.clues.has(poster) { before.clues } else { before.clues + [poster] }
  claim @visit(street) == Visit { ..before, clues: @visit(street).clues }
  claim keeps_other_streets(old self, self, street) and @album == old @album

  edit visit = @visits.get_or_insert(street, Visit {})
  if not visit.clues.has(poster) { visit.clues.push(poster) }
}

pub fn Progress.keep_letters(edit self, street: Str, letters: Str) {
  claim @visit(street) == Visit { ..old @visit(street), letters }
  claim keeps_other_streets(old self, self, street) and @album == old @album

  @visits.get_or_insert(street, Visit {}).letters = letters
}

// This is for when something has come up on every poster, which is before the steamroller parks. So
// a street that's solved is won a moment before it's in bloom.
pub fn Progress.record_drive(edit self, street: Str, printed: [Text], is_solved: Bool) {
  // The first win earns first prize with no clues, second with one or two, and third with more.
  spec before = old @visit(street)
  claim if is_solved and before.prize is none {
    match @visit(street).prize {
      some(:first) => before.clues.is_empty()
      some(:second) => 1 <= before.clues.size <= 2
      some(:third) => before.clues.size > 2
      none => false
    }
  } else {
    @visit(street).prize == before.prize
  }

  claim @visit(street) == Visit { ..before, printed, prize: @visit(street).prize }
  claim keeps_other_streets(old self, self, street)

  // The album gains every listed word that isn't coarse, even from a street that isn't solved, and
  // nothing else.
  claim every word: Text {
    @album.has(word)
      == ((old @album).has(word)
        or (printed.has(word) and words.is_listed(word) and not words.is_coarse(word)))
  }

  edit visit = @visits.get_or_insert(street, Visit {})
  visit.printed = printed
  visit.judge(is_solved)
  for word in printed { @keep_packet(word) }
}

pub fn Progress.keep_packet(edit self, word: Str) {
  if words.grows(word) and not @album.has(word) { @album.push(word) }
}
