import icons { Icon }
import widgets/toasts
import widgets/tooltips
import ./controls { MoveBar, Prompt, RingControls }
import ./copy_link { CopyLink }
import ./editor { Editor }
import ./game
import ./help { Help }
import ./keys
import ./navigation
import ./playback
import ./players_card { PlayersCard }
import ./puzzle_list { PuzzleList }
import ./speaker { Speaker, WebAudio }
import ./tune_card { TuneCard }
import ./wheel { Wheel }

with Speaker = WebAudio {}

view Page() {
  var shows_puzzles = false
  var shows_help = false
  var shows_editor = false

  fn open_editor() {
    playback.stop()
    @shows_puzzles = false
    @shows_editor = true
  }

  fn close_editor() {
    playback.stop()
    @shows_editor = false
  }

  <div
    class="page dark"
    role="presentation"
    on.click={Speaker.wake()}
    on.keydown={if not game.is_damaged and not @shows_editor { keys.press(event) }}
  >
    <header class="masthead">
      <h1>"The Third Melody"</h1>
      <p>"Two players, and a tune that neither is playing."</p>
      <nav>
        <button on.click={@shows_puzzles = true}><Icon name={icons.list_music}/>"Puzzles"</button>
        <button aria-label="How to play" on.click={@shows_help = true}>
          <Icon name={icons.circle_question_mark}/>
          <span class="wide-only">"How to play"</span>
        </button>
      </nav>
    </header>
    if game.is_damaged { <DamagedLink on.list={@shows_puzzles = true}/> } else { <Board/> }
    <tooltips.Tooltips/>
    <toasts.ToastList/>
    if @shows_help { <Help on.close={@shows_help = false}/> }
    if @shows_puzzles {
      <PuzzleList on.close={@shows_puzzles = false} on.make={open_editor()}/>
    }
    if @shows_editor { <Editor on.close={close_editor()}/> }
  </div>
}

view Board() {
  <main>
    <section class="intro">
      <h2>
        match game.address {
          some(:numbered(number)) => { <small>"No. {number}"</small>" {game.song.title}" }
          else => <bdi>{game.song.title}</bdi>
        }
      </h2>
      if navigation.missed_par is some(asked) {
        <p class="notice" role="alert">
          "The page couldn’t make this one as hard as par {asked}. The hardest start that it found "
          "is par {game.par}."
        </p>
      } else {
        <p>{game.song.tip}</p>
      }
      <CopyLink/>
    </section>
    <TuneCard/>
    <section class="stage" aria-label="The rings">
      <Wheel/>
      <RingControls/>
      <Prompt/>
    </section>
    <MoveBar/>
    <PlayersCard/>
  </main>
}

view DamagedLink(on.list) {
  <main class="damaged">
    <h2>"This link is damaged"</h2>
    <p role="alert">
      "It may have been cut short or changed on its way. Ask for it again, or choose another puzzle."
    </p>
    <button class="primary" on.click={on.list()}>"See the list of puzzles"</button>
  </main>
}
