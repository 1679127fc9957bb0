// Keeps the review in the page's address, so that a reload or a link brings back the same flight.
import browser
import router
import widgets/toasts
import ./console
import ./review { Review }

task read_address {
  text = router.query("flight") else return
  if review.from_link(text) is some(linked) {
    console.load(linked)
  } else {
    toasts.show("That link is damaged, so this is the first case instead.", kind: :warning)
  }
}

task follow_review {
  restart on console.review

  router.replace(address_of(console.review))
}

fn address_of(shown: Review) -> Href { "?flight={shown.to_link()}" }

pub action copy_link() {
  skip if running

  if await Clipboard.write(window.origin + router.url) {
    toasts.show("Copied a link to this flight.", kind: :success)
  } else {
    toasts.show("This browser wouldn't copy it. The address bar has the same link.", kind: :warning)
  }
}
