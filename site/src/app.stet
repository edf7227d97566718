import icons { Icon }
import widgets/tooltips
import ./controls { MoveBar, Prompt, RingControls }
import ./game
import ./help { Help }
import ./keys
import ./players_card { PlayersCard }
import ./puzzle_list { PuzzleList }
import ./speaker { Speaker, WebAudio }
import ./tune_card { TuneCard }
import ./wheel { Wheel }

with Speaker = WebAudio {}

view Page() {
  var shows_puzzles = false
  var shows_help = false

  <div
    class="page dark"
    role="presentation"
    on.click={Speaker.wake()}
    on.keydown={keys.press(event)}
  >
    <header class="masthead">
      <h1>"The Third Melody"</h1>
      <p>"Two players, and a tune that neither is playing."</p>
      <nav>
        <button on.click={@shows_puzzles = true}><Icon name={icons.list_music}/>"Puzzles"</button>
        <button aria-label="How to play" on.click={@shows_help = true}>
          <Icon name={icons.circle_question_mark}/>
          <span class="wide-only">"How to play"</span>
        </button>
      </nav>
    </header>
    <main>
      <section class="intro">
        <h2><small>"No. {game.number}"</small>" {game.song.title}"</h2>
        <p>{game.song.tip}</p>
      </section>
      <TuneCard/>
      <section class="stage" aria-label="The rings">
        <Wheel/>
        <RingControls/>
        <Prompt/>
      </section>
      <MoveBar/>
      <PlayersCard/>
    </main>
    <tooltips.Tooltips/>
    if @shows_help { <Help on.close={@shows_help = false}/> }
    if @shows_puzzles { <PuzzleList on.close={@shows_puzzles = false}/> }
  </div>
}
