// The ways from one puzzle to another: the page's own, and the browser's address and history.
import router
import ./address { Address, Request }
import ./composer { Number }
import ./game
import ./playback
import ./recipe { Par, Recipe }
import ./records

// The par that was asked for, if the puzzle has just been hidden and came out easier.
pub var missed_par: Par? = none

// A puzzle that's chosen on the page begins with its tune.
pub fn open(chosen: Address) {
  go_to(chosen)
  playback.introduce_tune()
}

// Its maker opens a puzzle through its link, as anyone else will.
pub fn open_own(made: Recipe, asked: Par) {
  code = made.code()
  records.adopt(code)
  open(:handmade(code))
  if made.par < asked { @missed_par = asked }
}

pub fn open_next() {
  open(:numbered(match game.address {
    some(:numbered(number)) => Number.of(number + 1) else 1
    else => records.first_unsolved()
  }))
}

fn go_to(address: Address?) {
  @missed_par = none
  game.take_up(address)
}

// A damaged link is left as it was written.
task keep_address {
  restart on game.address

  if not game.is_damaged and game.address is some(address) { router.replace(address.query()) }
}

// Entries in the history that once differed only by a # share one page.
task follow_address {
  restart on router.url

  match Request.current() {
    :no_puzzle => {}
    :puzzle(asked) => if game.address != asked { go_to(asked) }
    :bad_number => go_to(none)
  }
}

// Back and Forward can wake the page with its vars as they were, however much has been saved since.
task reopen_on_waking {
  loop {
    await Window.wait_for(["pagehide"])
    await Window.wait_for(["pageshow"])
    records.read_bookmarks_again()
    go_to(game.address)
  }
}
