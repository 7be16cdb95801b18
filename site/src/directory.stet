// The street's nameplate, which opens a list of the whole town, and of the lanes beyond it.
import icons { Icon }
import ./dialogs { TitledDialog }
import ./game
import ./lane_list { LaneList }
import ./place { Place }
import ./player
import ./rosette { Rosette }
import ./street { Street }
import ./town
import ./town_progress { won_count }

var is_open = false

pub fn show_lanes() {
  @is_open = true
  Window.focus("lanes-heading")
  Window.scroll_to("lanes")
}

fn open() {
  if game.place is :country(_) { show_lanes() } else { @is_open = true }
}

fn choose(place: Place) {
  player.go_to(place)
  @is_open = false
}

pub view Directory() {
  <button class="plain nameplate" id="directory" aria-haspopup="dialog" on.click={open()}>
    <b>{game.street.name}</b>
    if game.place is :town(number) { <small>"{number + 1} of {town.streets.size}"</small> }
    <Icon name={icons.chevron_down}/>
  </button>
  if @is_open {
    <TitledDialog
      label="The town"
      title="The town"
      summary="{won_count(game.progress)} of {town.streets.size} streets in bloom"
      on.close={@is_open = false}
    >
      <div class="streets">
        for number, street in town.streets key number {
          <button
            class="plain nameplate"
            id="street-{number}"
            aria-current={game.place == :town(number)}
            on.click={choose(:town(number))}
          >
            <span><b>{street.name}</b><small>{describe(street)}</small></span>
            <span class="pin">
              if game.progress.visit(street.name).prize is some(prize) { <Rosette prize={prize}/> }
            </span>
          </button>
        }
      </div>
      <p class="terms">
        "Win a street with no clues for first prize, or with one or two for second."
      </p>
      <LaneList on.choose={choose(:country(value))}/>
    </TitledDialog>
  }
}

fn describe(street: Street) -> Text {
  letters = "{street.road.drum_size} letters"
  drains = street.drain_count()
  if drains == 0 {
    letters
  } else {
    "{letters}, {drains.with_noun("drain cover", "drain covers")}"
  }
}
