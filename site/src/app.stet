import icons { Icon }
import site
import widgets/toasts
import widgets/tooltips
import ./commands
import ./controls { Controls, Standing }
import ./cursor
import ./help { Help }
import ./maker { Maker }
import ./navigation
import ./picker { Picker }
import ./play
import ./saving
import ./shelf { Shelf }
import ./sound
import ./stage { Stage }

const config = site.Config { base: "./" }

claim never uses sound.ring except [sound.play]

view Page() {
  <main
    class="workshop"
    on.keydown={if navigation.is_making { cursor.press(event) } else { commands.press(event) }}
  >
    <Masthead/>
    if navigation.is_making {
      <Maker/>
    } else {
      <Stage key={play.name.code()}/>
      <Standing/>
      <Shelf key={play.name.code()}/>
      <Controls/>
    }
    <toasts.ToastList/>
    <tooltips.Tooltips/>
  </main>
}

view Masthead() {
  var is_choosing = false
  var is_reading_help = false
  sound_label = if sound.is_on { "Mute" } else { "Unmute" }

  <header class="masthead">
    <h1>"Two Trays " <em>"at Once"</em></h1>
    if saving.is_damaged {
      <p class="damage" role="alert">"Some saved progress couldn't be read"</p>
    }
    <h2 class="puzzle-title" dir="auto">
      if navigation.is_making { "Make a puzzle" } else { {play.name.title()} }
    </h2>
    // A click leaves the focus where it was, so that Enter still sets a held pair down.
    <div class="menu" on.mousedown={event.prevent_default()}>
      <button class="ghost" on.click={@is_choosing = true}>
        <Icon name={icons.layout_grid}/>"Puzzles"
      </button>
      <button
        class="ghost icon"
        aria-label="Help"
        data-tip={if navigation.is_making { "How to make a puzzle" } else { "How to play" }}
        on.click={@is_reading_help = true}
      >
        <Icon name={icons.circle_question_mark}/>
      </button>
      <button
        class="ghost icon"
        aria-label={sound_label}
        data-tip={sound_label}
        on.click={sound.toggle()}
      >
        <Icon name={if sound.is_on { icons.volume_2 } else { icons.volume_x }}/>
      </button>
    </div>
  </header>
  if @is_reading_help { <Help on.close={@is_reading_help = false}/> }
  if @is_choosing { <Picker on.close={@is_choosing = false}/> }
}
