// Which lanes a player has won, has begun, and might try next.
import ./drum { Letter }
import ./lane { Grade, Lane, LaneNumber, last_number }
import ./progress { Progress }

fn is_won(progress: Progress, grade: Grade, number: LaneNumber) -> Bool {
  progress.is_won(Lane { grade, number }.name())
}

pub fn won_count(progress: Progress, grade: Grade) -> Int {
  claim result
    == range_list(1, 1000).count(number => progress.is_won("{grade.title} Lane {number}"))

  var count = 0
  for number in 1..=last_number {
    if is_won(progress, grade, number) { count += 1 }
  }

  count
}

pub fn lowest_to_win(progress: Progress, grade: Grade) -> Lane? {
  claim match result {
    some(lane) => lane.grade == grade
      and not progress.is_won(lane.name())
      and every number in 1..lane.number { is_won(progress, grade, number) }
    none => every number in 1..=999 { is_won(progress, grade, number) }
  }

  for number in 1..=last_number {
    if not is_won(progress, grade, number) { return Lane { grade, number } }
  }

  none
}

// The next lane of the same grade that's still to be won, going round from the last to the first.
pub fn next_to_win(progress: Progress, here: Lane) -> Lane? {
  claim match result {
    some(lane) => lane.grade == here.grade
      and not progress.is_won(lane.name())
      and every number in 1..=999 {
        is_passed = if lane.number > here.number {
          here.number < number < lane.number
        } else {
          number > here.number or number < lane.number
        }

        if is_passed { is_won(progress, here.grade, number) }
      }
    none => every number in 1..=999 { is_won(progress, here.grade, number) }
  }

  for number in here.number + 1..=last_number {
    if not is_won(progress, here.grade, number) { return Lane { grade: here.grade, number } }
  }

  lowest_to_win(progress, here.grade)
}

// A drum that has been cleared is saved as blanks, which don't count as letters.
fn is_unfinished(progress: Progress, lane: Lane) -> Bool {
  visit = progress.visit(lane.name())
  has_letter = visit.letters.bytes.any(byte => Letter.of(byte) is not none)
  visit.prize is none and (has_letter or not visit.clues.is_empty())
}

pub fn unfinished(progress: Progress, grade: Grade) -> List<Lane> {
  // These are just the grade's lanes that aren't won and have a letter or a clue, lowest first.
  claim every lane: Lane {
    visit = progress.visit(lane.name())
    result.has(lane)
      == (lane.grade == grade
        and not progress.is_won(lane.name())
        and (visit.clues.size > 0 or any byte in visit.letters.bytes { 'A' <= byte <= 'Z' }))
  }

  claim every i in 1..result.size { result[i - 1].number < result[i].number }

  var lanes = List<Lane>()
  for number in 1..=last_number {
    invariant every other: Lane {
      lanes.has(other)
        == (other.grade == grade and other.number < number and is_unfinished(progress, other))
    }

    lane = Lane { grade, number }
    if is_unfinished(progress, lane) { lanes.push(lane) }
  }

  lanes
}
