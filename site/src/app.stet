import ./caption { Caption }
import ./keys
import ./scoreboard { Scoreboard }
import ./setup { Setup }
import ./tabletop { Tabletop }

var is_setting_up = false

view Page() {
  <main class="room dark" on.keydown={keys.press(event)}>
    <h1><img src="/icon.svg" alt="" width="40" height="40"/>"Snap the Rubber Band"</h1>
    <Scoreboard/>
    <div class="tools"><button on.click={@is_setting_up = true}>"New match"</button></div>
    <Tabletop/>
    <Caption/>
    if @is_setting_up { <Setup on.close={@is_setting_up = false}/> }
  </main>
}
