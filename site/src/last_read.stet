// Which version of the terms someone has read, on a screen that follows the other side's changes.
import router

// Back shows a screen as it was left, and starts it over if its queries then give something else.
// That can take long on a bad connection, so this outlasts the screen, until the address changes.
var kept: (Text, Int)? = none

task forget_on_leaving {
  restart on router.url

  if @kept?.0 != router.url { @kept = none }
}

// `version` is the one that was there when the screen opened, until `catch_up` is called.
pub helper last_read(latest: Int) {
  var address = router.url
  pub var version = if @kept is some((at, earlier)) and at == router.url { earlier } else { latest }

  task keep {
    restart on @version

    await sleep(1s)  // What's shown for less than this hasn't been read.
    @kept = (@address, @version)
  }

  pub fn catch_up() { @version = latest }
}
