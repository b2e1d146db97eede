import icons { Icon }
import widgets/tooltips

import ./caption { Caption }
import ./help { Help }
import ./keys
import ./play
import ./playback
import ./replay_bar { ReplayBar }
import ./scene
import ./scoreboard { Scoreboard }
import ./scoresheet { Scoresheet }
import ./seeds { RandomSeeds, Seeds }
import ./setup { Setup }
import ./sound
import ./speaker { Speaker, WebAudio }
import ./tabletop { Tabletop }
import ./warning { Warning }
import ./words

with Seeds = RandomSeeds {}, Speaker = WebAudio {}

type Topic = setup | help | scorecard

var open_dialog: Topic? = none

view Page() {
  <main
    class="room dark"
    class.replaying={playback.is_open}
    on.pointerup={sound.wake()}
    on.keydown={
      sound.wake()
      keys.press(event)
    }
  >
    <header class="title">
      <img src="/icon.svg" alt="" width="40" height="40"/>
      <h1>"Snap the Rubber Band"</h1>
      <p class="which-game">{words.which_game(play.scorecard, scene.game_number)}</p>
    </header>
    <Scoreboard/>
    <Tools/>
    <div class="middle"><Warning/><Tabletop/></div>
    if playback.is_open { <ReplayBar/> } else { <Caption/> }
    if @open_dialog == Topic.setup { <Setup on.close={@open_dialog = none}/> }
    if @open_dialog == Topic.help { <Help on.close={@open_dialog = none}/> }
    if @open_dialog == Topic.scorecard { <Scoresheet on.close={@open_dialog = none}/> }
    <tooltips.Tooltips/>
  </main>
}

view Tools() {
  <div class="tools">
    <button
      class="ghost icon"
      aria-label="Mute"
      aria-pressed={sound.is_muted}
      data-tip={if sound.is_muted { "Sound is off" } else { "Sound is on" }}
      on.click={sound.toggle()}
    >
      <Icon name={if sound.is_muted { icons.volume_x } else { icons.volume_2 }}/>
    </button>
    <button
      class="ghost icon"
      aria-label="How to play"
      data-tip="How to play"
      on.click={@open_dialog = Topic.help}
    >
      <Icon name={icons.circle_question_mark}/>
    </button>
    <button
      class="scorecard"
      aria-label="Scorecard"
      data-tip="Scorecard"
      on.click={@open_dialog = Topic.scorecard}
    >
      <Icon name={icons.clipboard_list}/>
      <span>"Scorecard"</span>
    </button>
    <button on.click={@open_dialog = Topic.setup}>"New match"</button>
  </div>
}
