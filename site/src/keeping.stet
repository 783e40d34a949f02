// When the page's changes are written. A busy tab hears nothing from the others, and even a fresh
// read of its storage is out of date. So a change shows at once, and is written once the tab has
// caught up.
import ./telling
import ./workshop

// Another tab's save takes two turns of the browser's queue to arrive, and one that's made during a
// slow turn has to be waited for afresh. A tab whose every turn is slow still has to save in the
// end.
const quick_turns_needed = 4
const slow_turn = 20ms
const most_turns = 24

// Hears what the other tabs have saved, and then saves whatever is still waiting.
task catch_up {
  run while workshop.is_pending or telling.is_unsaved
  restart on workshop.atlas

  var quick_turns = 0
  for _ in 0..most_turns {
    start = Clock.monotonic()
    await sleep(0s)
    quick_turns = if Clock.monotonic() - start < slow_turn { quick_turns + 1 } else { 0 }
    if quick_turns == quick_turns_needed { break }
  }

  write()
}

// A page that's being left gets no more turns.
task write_before_leaving {
  loop {
    await Window.wait_for(["pagehide"])
    write()
  }
}

// The atlas goes first, since a change to it that's dropped takes its words with it.
fn write() {
  workshop.write()
  telling.write()
}
