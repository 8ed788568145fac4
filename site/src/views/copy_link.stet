// The button that copies a bridge's link, for a finished bridge or a ready draft.
import browser
import icons { Icon }
import widgets/toasts
import ../rules/crossings { Crossing }

action copy_link(crossing: Crossing) {
  skip if running

  link = "{window.location.origin}{window.location.pathname}?bridge={crossing.name()}"
  if await Clipboard.write(link) {
    toasts.show("Copied a link to {crossing.title()}.", kind: :success)
  } else {
    toasts.show("This browser wouldn't copy the link. It's {link}", duration: 20s)
  }
}

pub view CopyLink(crossing: Crossing) {
  <button class="ghost" on.click={copy_link(crossing)}><Icon name={icons.link}/>"Copy link"</button>
}
