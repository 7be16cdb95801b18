// Which of the town's streets a player has won, and might try next. lane_progress.stet has the same
// for the lanes.
import ./progress { Progress }
import ./town

pub fn won_count(progress: Progress) -> Int { town.streets.count(it => progress.is_won(it.name)) }

// The next street that's still to be won, going round to the start of the town if need be.
pub fn next_to_win(progress: Progress, here: Int) -> Int? {
  for ahead in 1..town.streets.size {
    number = (here + ahead) % town.streets.size
    if not progress.is_won(town.streets[number].name) { return number }
  }

  none
}
