// A coordinator's screen may be in sight of the voters. So before the reveal, it shows who drew
// which only when it's asked, and coming back to a round isn't asking. This file decides that, for
// the pinning desk and for the switch during the vote. src/covering.tests has its scenes.
import router

// The pinning desk shows who drew which, so it's open at once only on a fresh visit. If the round
// comes to be pinned while its screen is showing, the desk waits to be asked for.
pub helper pinning_cover(is_pinning: Bool) {
  live names = names_asked_for()
  pub live is_covered = not @names.is_on

  pub fn uncover() { @names.set(true) }

  task open_on_fresh_visit { @names.set(is_pinning and is_fresh_visit()) }

  task cover_between_pinnings {
    run while not is_pinning

    @names.set(false)
  }
}

// Whether the names have been asked for since this screen was last come back to.
pub helper names_asked_for() {
  var is_asked = false
  pub live is_on = @is_asked

  pub fn set(is_wanted: Bool) { @is_asked = is_wanted }

  // A screen that's left and come back to before the next has loaded never goes away.
  task forget_at_back {
    restart on router.url, router.arrival

    if router.arrival is :back_forward { @is_asked = false }
  }

  // The browser may keep a page that it has left, and show it just as it was.
  task forget_on_leaving {
    loop {
      await Window.wait_for(["pagehide"])
      @is_asked = false
    }
  }
}

// Whether the screen that's showing was reached by a link, or by an address that's new to this tab.
fn is_fresh_visit() -> Bool {
  match router.arrival {
    // While the next screen loads, the last one may start over.
    :pushed | :replaced => router.url == router.shown_url()
    :loaded => @is_new_address
    :back_forward => false
  }
}

// It stays false on the server, and if the browser allows no storage, since neither can tell a
// reload.
var is_new_address = false

task remember_address {
  restart on router.url

  @is_new_address =
    Storage.set_if_unchanged(:tab, "visited /{router.segments().join("/")}", none, "yes")
}
