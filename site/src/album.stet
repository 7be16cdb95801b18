// The seed album, which has a packet for every word that has been grown, with the newest first.
import icons { Icon }
import ./dialogs { TitledDialog }
import ./game
import ./plant { Plant }
import ./words

const packets_per_page = 10

pub view Album() {
  var is_open = false

  <button class="plain tool has-tally" aria-label="Seed album" on.click={@is_open = true}>
    <Icon name={icons.flower_2}/>
    <span class="wide-only">"Seed album"</span>
    <b class="tally">"{game.progress.album.size}"</b>
  </button>
  if @is_open {
    <TitledDialog
      label="Your seed album"
      title="Seed album"
      summary="{game.progress.album.size.with_noun("variety", "varieties")} grown"
      on.close={@is_open = false}
    >
      if game.progress.album.is_empty() {
        <p>
          "Every real word that you print leaves a packet here, unless it's coarse, even if the "
          "rest of its street is weeds. There are {words.growing_count.with_commas()} to collect."
        </p>
      } else {
        <Pages grown={game.progress.album.reversed()}/>
      }
    </TitledDialog>
  }
}

view Pages(grown: [Text]) {
  var page = 0
  live page_count = grown.size.ceil_div(packets_per_page)

  <div class="packets">
    for i, word in grown key grown.size - i {
      if i / packets_per_page == @page {
        <figure class="slot-{(grown.size - i) % 7}">
          <svg viewBox="-165 -400 330 425" aria-hidden="true"><Plant word={word}/></svg>
          <figcaption>{word}</figcaption>
        </figure>
      }
    }
  </div>
  if @page_count > 1 {
    <nav aria-label="The album's pages">
      <button disabled={@page == 0} on.click={@page -= 1}>"Newer"</button>
      <span>"Page {@page + 1} of {@page_count}"</span>
      <button disabled={@page + 1 >= @page_count} on.click={@page += 1}>"Older"</button>
    </nav>
  }
}
