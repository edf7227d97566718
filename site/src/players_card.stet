// The choices of how fast the players go, and which of them is heard.
import icons { Icon }
import ./playback
import ./score { Focus }
import ./speaker
import ./xylophone { Xylophone }

pub view PlayersCard() {
  <section class="panel players" aria-label="The players">
    <header>
      <h3>"The players"</h3>
      <div class="segmented" role="group" aria-label="Speed">
        <button aria-pressed={playback.is_slow} on.click={playback.set_slow(true)}>
          <Icon name={icons.turtle}/>
          "Slow"
        </button>
        <button aria-pressed={not playback.is_slow} on.click={playback.set_slow(false)}>
          <Icon name={icons.rabbit}/>
          "Full speed"
        </button>
      </div>
    </header>
    <Xylophone/>
    <footer>
      "Listen to"
      <div class="segmented" role="group" aria-label="Listen to">
        for focus in Focus.all {
          <button aria-pressed={playback.focus == focus} on.click={playback.listen_to(focus)}>
            {focus.label}
          </button>
        }
      </div>
    </footer>
    if speaker.is_unavailable {
      <p role="alert">"This browser can’t make sound, but you can play by eye."</p>
    }
  </section>
}
