// What the player keeps of an attempt.
import ./attempt { Attempt }
import ./progress { Progress }
import ./words

// This goes by what has come up, so it doesn't matter how far the steamroller has got.
pub fn harvest(edit progress: Progress, attempt: Attempt) {
  spec name = attempt.street.name
  spec shown = attempt.growth()

  // The album gains the plants that are up, and nothing else.
  claim every it in shown {
    if it is :plant(word) { progress.album.has(word) }
  }

  claim every word: Text {
    if progress.album.has(word) { (old progress).album.has(word) or shown.has(:plant(word)) }
  }

  // The street is won just when every one of its posters has a plant, or a weed that's only a weed
  // for being coarse. No other street changes.
  claim progress.is_won(name)
    == (old progress.is_won(name) or every it in shown {
      it is :plant(_) or (it is :weed(word) and words.is_listed(word) and words.is_coarse(word))
    })

  claim every other: Text {
    other == name or progress.visit(other) == (old progress).visit(other)
  }

  street = attempt.street
  growth = attempt.growth()
  if growth.all(it => it is not :bare) {
    progress.record_drive(
      street.name,
      street.words(attempt.drum),
      street.is_solved_by(attempt.drum),
    )
  } else {
    for it in growth {
      if it is :plant(word) { progress.keep_packet(word) }
    }
  }
}
