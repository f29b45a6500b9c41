// One tab can hold several visits to the page, which the browser keeps for Back and Forward.
//
// Chromium can give a kept visit its own old copy of the tab's storage, which not even a reload
// brings up to date. But it discards a kept visit that's sent a message, and then loads it afresh.
import browser
import page

// Each tab has a channel of its own, so that other tabs' visits are left alone. Its name is saved
// under this key when a visit is first kept.
const name_key = "channel"

var channel: BroadcastChannel? = none

task listen_while_kept {
  window.on_pagehide(event => {
    if not event.persisted { return }
    if Storage.get(:tab, name_key) is none { _ = Storage.set(:tab, name_key, page.uuid()) }
    join_channel()
  })
}

pub fn discard_kept_visits() {
  join_channel()
  if @channel is some(channel) { channel.post_message(none) }
}

fn join_channel() {
  if @channel is none and Storage.get(:tab, name_key) is some(name) {
    @channel = BroadcastChannel(name)
  }
}
