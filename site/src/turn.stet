// Which tab is playing the garden. A tab takes its turn by writing a mark of its own, and stops
// when it finds another's.
import browser
import page
import storage

const key = "turn"

pub var is_ours = false
var our_mark = ""

// The mark that ours is to replace. It's still there if the browser wouldn't save ours.
var earlier_mark: Text? = none

// A tab that can't write its mark stops the others with a message instead. A browser that refuses a
// page any storage may refuse this too.
var other_tabs: BroadcastChannel? = BroadcastChannel(key) catch _ { none }

live marks = storage.watch(key, on.outside_change: _ = confirm())

task hear_other_tabs {
  channel = @other_tabs else return
  loop {
    _ = await channel.next_message()
    @is_ours = false
  }
}

pub fn take_over() {
  claim before Storage.set(_, name) { name == key }

  @is_ours = true
  @our_mark = page.uuid()
  @earlier_mark = Storage.get(:local, key)
  if Storage.set(:local, key, @our_mark) { return }
  if @other_tabs is some(channel) { channel.post_message(@our_mark) }
}

// Is it still this tab's turn? This looks afresh, since a frozen tab hears nothing of the others.
pub fn confirm() -> Bool {
  claim result == @is_ours
  claim before Storage.set(_, name) { name == key }

  // A tab that has stopped stays stopped, and writes nothing.
  claim if not old @is_ours { not result and Storage.set never called }

  // It stops just when it finds a mark that a later tab has written.
  claim if old @is_ours {
    last Storage.get(:local, key) returned mark
      and result == (mark is none or mark == @our_mark or mark == @earlier_mark)
  }

  if not @is_ours { return false }
  mark = Storage.get(:local, key)
  if mark == @our_mark { return true }
  if mark is none or mark == @earlier_mark {
    _ = Storage.set(:local, key, @our_mark)
  } else {
    @is_ours = false
  }

  @is_ours
}
