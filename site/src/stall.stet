// Tells when the sound has stalled, by how much time its clock has lost against the page's.
import ./music { Beat }

// The sound's clock moves in steps, so it has only stalled once it has lost this many seconds.
const longest_tick = 0.1

// What the two clocks read at one moment. The sound's is in seconds.
pub data Clocks { sound: F64, page: MonotonicTime }

pub type StallWatch {
  // Lost time is counted from this moment.
  since: Clocks,
  // A stall that has been noted lasts for as long as the sound's clock still reads this.
  stalled_at: F64? = none,
}

pub fn StallWatch.new(now: Clocks) -> StallWatch { StallWatch { since: now } }

pub fn StallWatch.has_stalled(self, now: Clocks) -> Bool {
  lost = (now.page - @since.page).float_seconds() - (now.sound - @since.sound)
  lost > longest_tick or now.sound == @stalled_at
}

pub fn StallWatch.note_stall(edit self, now: Clocks) { @stalled_at = now.sound }

// Lost time is counted afresh from each beat that's sent, unless that could hide a stall.
pub fn StallWatch.note_beat(edit self, beat: Beat, now: Clocks) {
  if not @could_hide_a_stall(beat, now) { @since = now }
}

// After a silent beat, it's still the one before that's waiting to be heard. And a clock that
// hasn't moved may have stopped, which a run of quick beats would keep from ever being noticed.
fn StallWatch.could_hide_a_stall(self, beat: Beat, now: Clocks) -> Bool {
  beat.is_silent() or (now.sound == @since.sound and now.sound != @stalled_at)
}
