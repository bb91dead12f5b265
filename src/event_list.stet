// A block's events, which stand for all of its fixes. Nearly every sample is an accepted move
// within a turn, so there are far fewer events than fixes.
import ./machine { Fix }

// A sample that's more than an accepted move within a turn. `at` is its place in a block.
pub data Event { at: Size, fix: Fix }

// Whether the events say all that there is to say of the fixes, but for their angles: each event
// has its sample's fix, and every sample between two is accepted in the turn of the first.
pub spec fn lists_events(events: [Event], first_turn: Int, fixes: [Fix]) -> Bool {
  is_quiet_until(events, first_turn, fixes, events.size, fixes.size)
    and every index in 0..events.size {
      event = events[index]
      event.at < fixes.size
        and fixes[event.at] == event.fix
        and is_quiet_until(events, first_turn, fixes, index, event.at)
    }
}

// Whether nothing happens from the first `count` events up to the sample at `end`.
pub spec fn is_quiet_until(
  events: [Event],
  first_turn: Int,
  fixes: [Fix],
  count: Int,
  end: Int,
) -> Bool {
  require 0 <= count <= events.size, end <= fixes.size

  from = if count == 0 { 0 } else { events[count - 1].at + 1 }
  turn = if count == 0 { first_turn } else { events[count - 1].fix.turn }
  from <= end
    and every at in from..end { fixes[at].verdict is :accepted and fixes[at].turn == turn }
}
