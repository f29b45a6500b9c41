// A link holds its record after the #, which a browser never sends to the server.
import browser
import icons { Icon }
import widgets/toasts
import ./notation { write_record }
import ./record { Outcome }

pub view CopyLink(record: [Outcome]) {
  <button class="ghost" aria-label="Copy link" on.click={copy_link(write_record(record))}>
    <Icon name={icons.link}/><span class="wide-only">"Copy link"</span>
  </button>
}

action copy_link(letters: Text) {
  skip if running

  link = "{window.origin}/#{letters}"
  if await Clipboard.write(link) {
    toasts.show("Copied. See if a friend can spot your table.")
  } else {
    toasts.show("This browser wouldn't copy the link, which is {link}", kind: :error, duration: 0s)
  }
}
