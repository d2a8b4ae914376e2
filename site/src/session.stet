// The tune that's open, and where the dragon has got to in it.
import ./music
import ./playhead { Playhead }
import ./tune { Tune }

pub var playhead = Playhead(Tune { sizes: [4, 3, 2, 4, 2], handful: 7 })

pub live tune = @playhead.tune
pub live tally = @playhead.tally
pub live beat = music.beat_of(@tune, @tally)

pub fn step_forward() { @playhead.advance() }

pub fn step_back() { @playhead.step_back() }

pub fn rewind() { @playhead = Playhead(@tune) }
