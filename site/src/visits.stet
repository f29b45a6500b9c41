// One tab can hold several visits to the page, which the browser keeps for Back and Forward.
//
// Chromium can give a kept visit its own old copy of the tab's storage, which not even a reload
// brings up to date. But it discards a kept visit that's sent a message, and then loads it afresh.
import browser
import page

// Each tab has a channel of its own, so that other tabs' visits are left alone.
const name_key = "channel"

var channel = Storage.get(:tab, name_key).map(name => BroadcastChannel(name))

// The first visit names the channel at once, so that the next is sure to find the name. It has
// nobody to tell, and so only joins as it's left. That keeps most page tests out of Chromium.
task name_channel {
  if @channel is not none { return }
  name = page.uuid()
  _ = Storage.set(:tab, name_key, name)
  await Window.wait_for(["beforeunload", "pagehide"])
  @channel = BroadcastChannel(name)
}

pub fn discard_kept_visits() {
  if @channel is some(channel) { channel.post_message(none) }
}
