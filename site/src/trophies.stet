// The dares that have been won in this browser, which are all that it keeps of a visit.
import browser
import storage
import widgets/toasts
import ./rules/dares { Dare }

// Each dare has a key of its own, so tabs that win at the same moment can't save over each other.
fn key_of(dare: Dare) -> Text { "dares/{dare.name}" }

fn read_saved() -> List<Dare> {
  Dare.all.filter(dare => Storage.get(:local, key_of(dare)) == "won")
}

var saved = read_saved()
live other_tabs = storage.watch("dares/", on.outside_change: @saved = read_saved())

// A tab that's frozen, or kept for the Back button, doesn't hear what the others save.
task catch_up {
  loop {
    await Window.wait_for(["visibilitychange"])
    @saved = read_saved()
  }
}

// Wins that the browser wouldn't save last for this visit.
var unsaved = Set<Dare>()

// Storage that's full or refused can't tell other tabs to forget those, so this does.
var clearings: BroadcastChannel? = none

task hear_clearings {
  channel = BroadcastChannel("dares cleared") catch _ { return }
  @clearings = channel
  loop {
    _ = await channel.next_message()
    @unsaved = Set()
  }
}

pub live won = Dare.all.filter(dare => @saved.has(dare) or @unsaved.has(dare))

pub fn award(dare: Dare) {
  // Another tab may have just won it, or cleared it.
  @saved = read_saved()
  if not @won.has(dare) {
    toasts.show("You won a dare: {dare.title}", kind: :success, duration: 8s)
  }

  if not Storage.set(:local, key_of(dare), "won") { @unsaved.add(dare) }
  @saved = read_saved()
}

pub fn clear() {
  for dare in Dare.all {
    // Taking a key away needs no room, and a browser that refuses storage has none to take.
    _ = Storage.set(:local, key_of(dare), none)
  }

  (@saved, @unsaved) = (read_saved(), Set())
  if @clearings is some(channel) { channel.post_message(none) }
}
