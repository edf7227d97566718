import ./controls { MoveBar, Prompt, RingControls }
import ./game
import ./players_card { PlayersCard }
import ./speaker { Speaker, WebAudio }
import ./tune_card { TuneCard }
import ./wheel { Wheel }

with Speaker = WebAudio {}

view Page() {
  <div class="page dark" on.click={Speaker.wake()}>
    <header class="masthead">
      <h1>"The Third Melody"</h1>
      <p>"Two players, and a tune that neither is playing."</p>
    </header>
    <main>
      <section class="intro">
        <h2>{game.song.title}</h2>
        <p>{game.song.tip}</p>
      </section>
      <TuneCard/>
      <section class="stage" aria-label="The rings">
        <Wheel/>
        <RingControls/>
        <Prompt/>
      </section>
      <MoveBar/>
      <PlayersCard/>
    </main>
  </div>
}
