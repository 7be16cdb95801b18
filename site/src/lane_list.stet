// The part of the town's list that leads to the country lanes.
import ./game
import ./lane { Grade, Lane, last_number, number_in }
import ./lane_progress { lowest_to_win, unfinished, won_count }

pub view LaneList(on.choose: Lane) {
  live begun = Grade.all.flat_map(grade => unfinished(game.progress, grade))

  <section id="lanes" aria-labelledby="lanes-heading">
    <h3 id="lanes-heading" tabindex="-1">"Country lanes"</h3>
    <div class="grades">
      for grade in Grade.all { <Signpost grade={grade} on.choose={on.choose(value)}/> }
    </div>
    if not @begun.is_empty() {
      <h4>"Unfinished lanes"</h4>
      <div class="unfinished">
        for lane in @begun key lane.slug() { <Fingerpost lane={lane} on.choose={on.choose(lane)}/> }
      </div>
    }
  </section>
}

view Signpost(grade: Grade, on.choose: Lane) {
  var typed = ""
  var is_refused = false

  fn ask() {
    if number_in(@typed) is some(number) {
      on.choose(Lane { grade, number })
    } else {
      @is_refused = true
      Window.scroll_into_view("lanes-{grade.name}")
    }
  }

  <div class="grade" id="lanes-{grade.name}">
    <h4>{grade.title} " " <small>"{grade.slots} letters"</small></h4>
    <p class="won">"{won_count(game.progress, grade)} of {last_number} won"</p>
    if lowest_to_win(game.progress, grade) is some(lane) {
      <Fingerpost lane={lane} on.choose={on.choose(lane)}/>
    } else {
      <p>"Every one is in bloom!"</p>
    }
    <form on.submit={ask()}>
      <input
        inputmode="numeric"
        autocomplete="off"
        placeholder="Lane number"
        aria-label="{grade.title} lane number"
        aria-invalid={@is_refused}
        value={edit @typed}
        on.input={@is_refused = false}
      />
      <button aria-label="Go to that {grade.title} lane">"Go"</button>
    </form>
    if @is_refused {
      <p role="alert">"Type a whole number from 1 to {last_number}."</p>
    }
  </div>
}

view Fingerpost(lane: Lane, on.choose) {
  <button
    class="plain fingerpost"
    aria-current={game.place == :country(lane)}
    on.click={on.choose()}
  >
    {lane.name()}
  </button>
}
