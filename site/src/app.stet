import ./scene { Scene }
import ./town

view Page() {
  <main class="light">
    <header><h1>"The Letters Come Round Again"</h1></header>
    <Scene street={town.streets[0]}/>
  </main>
}
