import ./stage { Stage }
import ./toolbox { Toolbox }

view Page() {
  <main class="dark">
    <header><h1>"Seeds That Wind Themselves"</h1></header>
    <Stage/>
    <Toolbox/>
  </main>
}
