// The instrument from above, with a player on each side of it.
import ./music { Bar, Player }
import ./playback
import ./press

const bar_spacing = 32.0
const middle = 62.0

pub view Xylophone() {
  <svg class="xylophone" viewBox="0 0 400 140" role="group" aria-label="The xylophone">
    <path class="stem" d="M 4 34 L 396 46 M 4 90 L 396 78"/>
    for bar in 1..=music.bar_count { <Key bar={bar}/> }
    <path class="bracket" d="M 10 116 v 6 H {x_of(music.marked_bar - 1) + 14.0} v -6"/>
    <text class="caption" x={x_of(3)} y="133">"the hidden tune’s bars"</text>
    <text class="caption mark" x={x_of(music.marked_bar) + 28.0} y="133">"↑ marked bar"</text>
    for player in Player.all { <Mallet player={player}/> }
  </svg>
}

view Key(bar: Bar) {
  length = 102.0 - 3.6 * F64(bar)

  <g
    class="key"
    class.low={music.is_low(bar)}
    class.is-struck={playback.ringing_bar == bar}
    transform="translate({x_of(bar)} {middle})"
    role="button"
    tabindex="0"
    aria-label={if bar == music.marked_bar { "Bar {bar}, the marked bar" } else { "Bar {bar}" }}
    on.pointerdown={playback.strike(bar)}
    on.pointerup={press.release(event)}
    on.click={if not press.ends_with(event) { playback.strike(bar) }}
    on.keydown.enter.prevent={if not event.repeat { playback.strike(bar) }}
    on.keydown.space.prevent={if not event.repeat { playback.strike(bar) }}
  >
    <path
      class="reach"
      d="M {-bar_spacing / 2.0} {-length / 2.0} h {bar_spacing} v {length} h {-bar_spacing} Z"
    />
    <rect x="-14" y={-length / 2.0} width="28" height={length} rx="5"/>
    if bar == music.marked_bar {
      <path class="binding" d="M -14 -27 h 28 m 0 6 h -28 M -14 27 h 28 m 0 -6 h -28"/>
    }
    <text>"{bar}"</text>
  </g>
}

// A mallet travels to its player's next bar while the other player is striking.
view Mallet(player: Player) {
  is_down = playback.sounding?.stroke?.player == player
  toward_player = if player == :outer { -1.0 } else { 1.0 }
  reach = if is_down { 19.0 } else { 38.0 }

  <g
    class="mallet {player.name}"
    class.is-down={is_down}
    style.translate="{x_of(playback.aim_of(player))}px {middle + toward_player * reach}px"
  >
    <line x2="14" y2={toward_player * 24.0}/>
    <circle r="8"/>
  </g>
}

fn x_of(bar: Bar) -> F64 { bar_spacing * F64(bar) - 8.0 }
