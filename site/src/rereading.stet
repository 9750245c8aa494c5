// Nobody sends or confirms terms that changed while they were reading or writing them, until they
// say that they've read them again. Each of the two screens asks its helper here whether that's so.
import router
import storage
import ./unsent_proposal { Unsent }

// For "Agreement". Each new proposal has to be read, even if its terms are the same as the last's,
// so this goes by its entry's number.
pub helper proposal_reading(entry_number: Int?) {
  live screen = last_read(entry_number else 0)
  pub live is_unread = @screen.is_behind

  pub fn mark_read() { @screen.catch_up() }
}

// For the form, which signs all the terms that it shows, and so goes by their `revision`. It's
// behind if this screen is, or if the stored typing is, which may be from an earlier visit. The
// first alone would be lost at a reload, and the second alone could be cleared from another tab.
pub helper proposal_writing(id: Text, revision: Int, this_year: Int) {
  live screen = last_read(revision)
  live stored = storage.slot<Unsent?>("proposal/{id}", none, area: :unsent)
  pub live unsent = @stored.value else Unsent { revision_read: @screen.mark, begun_in: this_year }
  pub live is_unread = @screen.is_behind or @unsent.revision_read != revision

  // The warning outlasts this screen, even if nothing has been typed.
  task keep_warning {
    restart on revision

    if @is_unread and @stored.value is none { @stored.set(@unsent) }
  }

  pub fn change(make_change: fn(edit Unsent)) {
    var changed = @unsent
    make_change(edit changed)
    @stored.set(changed)
  }

  pub fn mark_read() {
    if not @unsent.has_changes() { return discard() }
    @screen.catch_up()
    @stored.set(Unsent { ..@unsent, revision_read: revision })
  }

  // The next form starts from the latest terms, with no warning.
  pub fn discard() {
    @screen.catch_up()
    @stored.set(none)
  }
}

// Back shows a screen as it was left, and starts it over if its queries then give something else.
// That can take long on a bad connection, so this outlasts the screen, until the address changes.
var kept: (Text, Int)? = none

task forget_on_leaving {
  restart on router.url

  if @kept?.0 != router.url { @kept = none }
}

// `latest` is any number that changes when there's something new to read. `mark` stays at what it
// was when the screen opened, until `catch_up` is called.
helper last_read(latest: Int) {
  var address = router.url
  pub var mark = if @kept is some((at, earlier)) and at == router.url { earlier } else { latest }
  pub live is_behind = @mark != latest

  task keep {
    restart on @mark

    await sleep(1s)  // What's shown for less than this hasn't been read.
    @kept = (@address, @mark)
  }

  pub fn catch_up() { @mark = latest }
}
