// The page's address, which names the lane that's open. It's only read as the page opens, and from
// then on it follows the player.
import router
import ./lane { Lane }
import ./place { Place }

pub fn linked_lane() -> Lane? { Lane.from_slug(try router.query("lane")) }

// Whether the page was opened at a lane that doesn't exist, and still has to say so.
pub var has_bad_link = router.query("lane") is not none and linked_lane() is none

pub fn dismiss_bad_link() { @has_bad_link = false }

// This adds nothing to the browser's history.
pub fn show(place: Place) {
  router.replace(match place {
    :town(_) => "/"
    :country(lane) => "/?lane={lane.slug()}"
  })
}
