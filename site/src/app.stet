import icons { Icon }
import widgets/tooltips

import ./caption { Caption }
import ./keys
import ./scoreboard { Scoreboard }
import ./setup { Setup }
import ./sound
import ./tabletop { Tabletop }

var is_setting_up = false

view Page() {
  <main
    class="room dark"
    on.pointerup={sound.wake()}
    on.keydown={
      sound.wake()
      keys.press(event)
    }
  >
    <h1><img src="/icon.svg" alt="" width="40" height="40"/>"Snap the Rubber Band"</h1>
    <Scoreboard/>
    <Tools/>
    <Tabletop/>
    <Caption/>
    if @is_setting_up { <Setup on.close={@is_setting_up = false}/> }
    <tooltips.Tooltips/>
  </main>
}

view Tools() {
  <div class="tools">
    <button
      class="ghost icon"
      aria-label="Mute"
      aria-pressed={sound.is_muted}
      data-tip={if sound.is_muted { "Sound is off" } else { "Sound is on" }}
      on.click={sound.toggle()}
    >
      <Icon name={if sound.is_muted { icons.volume_x } else { icons.volume_2 }}/>
    </button>
    <button on.click={@is_setting_up = true}>"New match"</button>
  </div>
}
