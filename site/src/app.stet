import icons { Icon }
import ./controls { MoveBar, Prompt, RingControls }
import ./game
import ./players_card { PlayersCard }
import ./puzzle_list { PuzzleList }
import ./speaker { Speaker, WebAudio }
import ./tune_card { TuneCard }
import ./wheel { Wheel }

with Speaker = WebAudio {}

view Page() {
  var shows_puzzles = false

  <div class="page dark" role="presentation" on.click={Speaker.wake()}>
    <header class="masthead">
      <h1>"The Third Melody"</h1>
      <p>"Two players, and a tune that neither is playing."</p>
      <nav>
        <button on.click={@shows_puzzles = true}><Icon name={icons.list_music}/>"Puzzles"</button>
      </nav>
    </header>
    <main>
      <section class="intro">
        <h2><small>"No. {game.number}"</small>" {game.song.title}"</h2>
        <p>{game.song.tip}</p>
      </section>
      <TuneCard/>
      <section class="stage" aria-label="The rings">
        <Wheel/>
        <RingControls/>
        <Prompt/>
      </section>
      <MoveBar/>
      <PlayersCard/>
    </main>
    if @shows_puzzles { <PuzzleList on.close={@shows_puzzles = false}/> }
  </div>
}
