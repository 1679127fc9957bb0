// Keeps the review in the page's address, so that a reload or a link brings back the same flight.
import browser
import router
import widgets/toasts
import ./console
import ./review { Review }

// A link that differs only after its `#` arrives without a reload.
task read_address {
  restart on router.url

  if router.arrival == :replaced { return }
  fragment = router.fragment()
  text = (if fragment.is_empty() { router.query("flight") } else { some(fragment) }) else return
  if review.from_link(text) is some(linked) {
    console.load(linked)
  } else {
    console.load(Review(:shutdown))
    toasts.show("That link is damaged, so this is the first case instead.", kind: :warning)
  }
}

var is_key_repeating = false
live is_held = console.is_dragging or @is_key_repeating

task notice_repeating_keys {
  window.on_keydown(event => @is_key_repeating = event.repeat)
  loop {
    await Window.wait_for(["keyup", "blur"])
    @is_key_repeating = false
  }
}

// Browsers allow only so many changes of address, and the router puts off any more. A drag or a
// held key would use them all up, so its changes wait until it's let go or rests.
task follow_review {
  restart on console.review

  if @is_held {
    await race(() => await until not @is_held, () => await sleep(500ms))
  }

  router.replace(address_of(console.review))
}

// Hosts refuse a long request, so a changed script goes after the `#`, which they're never sent.
// Earlier links have it in the query, and those are still read.
fn address_of(shown: Review) -> Href {
  if not shown.is_changed() { return "?flight={shown.to_link()}" }
  "?flight={shown.case.name}#{shown.to_link()}"
}

pub action copy_link() {
  skip if running

  if await Clipboard.write(window.origin + router.url) {
    toasts.show("Copied a link to this flight.", kind: :success)
  } else {
    toasts.show("This browser wouldn't copy it. The address bar has the same link.", kind: :warning)
  }
}
