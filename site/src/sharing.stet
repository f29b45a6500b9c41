// A link holds its record after the #, which a browser never sends to the server.
import browser
import icons { Icon }
import widgets/toasts
import ./link { write_link }
import ./record { DrawRule, Outcome }

pub view CopyLink(record: [Outcome], rule: DrawRule) {
  <button class="ghost" aria-label="Copy link" on.click={copy_link(write_link(record, rule))}>
    <Icon name={icons.link}/><span class="wide-only">"Copy link"</span>
  </button>
}

action copy_link(fragment: Text) {
  skip if running

  link = "{window.origin}/#{fragment}"
  if await Clipboard.write(link) {
    toasts.show("Copied. See if a friend can spot your table.")
  } else {
    toasts.show("This browser wouldn't copy the link, which is {link}", kind: :error, duration: 0s)
  }
}
