import ./caption { Caption }
import ./scoreboard { Scoreboard }
import ./tabletop { Tabletop }

view Page() {
  <main class="room dark">
    <h1><img src="/icon.svg" alt="" width="40" height="40"/>"Snap the Rubber Band"</h1>
    <Scoreboard/>
    <Tabletop/>
    <Caption/>
  </main>
}
