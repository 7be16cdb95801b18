import test_tabs
import ./helpers { open_game }

with test_tabs

test "no sequence of clicks and reloads breaks the page" {
  set_time_limit(120s)
  open_game().run_random_steps(80)
}
