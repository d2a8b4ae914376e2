// The phrase that's being played, with a lane for each voice and one for the drums.
import ../drums { Drum }
import ../music { Note }
import ../playback
import ../playhead { phrase_beats }
import ../session
import ../tune { Part }
import ../words { pitch_name }
import ./slider { Slider }

// Beat n is drawn at x = n, and 0 is the moment before the first.
const left_edge = -0.5
const width = phrase_beats + 1

pub view Score() {
  <div class="score">
    for part in Part.all {
      if session.tune.voice(part).is_on {
        <VoiceLane part={part}/>
      } else {
        <EmptyLane name={part.name} label={part.label}/>
      }
    }
    if session.tune.has_drums { <DrumLane/> } else { <EmptyLane name="drums" label="Drums"/> }
    <Scrubber/>
  </div>
}

// What's switched off keeps its place, so that the score's height never changes.
view EmptyLane(name: Literal, label: Str) {
  <div class="off {name}"><p>{label} <small>"off"</small></p></div>
}

view VoiceLane(part: Part) {
  live notes = session.phrase.filter_map(beat => beat.note_for(part))
  live highest = part.lowest_pitch + session.tune.key.shift + 12 * part.octaves

  <div class="lane {part.name}">
    <p>{part.label} <NoteName part={part}/></p>
    <svg
      viewBox="{left_edge} -2 {width} {12 * part.octaves + 4}"
      preserveAspectRatio="none"
      role="img"
      aria-label="The notes of the {part.name}"
    >
      <polyline points={outline(@notes, @highest)}/>
      for i, note in @notes key i {
        y = @highest - note.pitch
        <line
          class={if note.is_struck { "played" } else { "held" }}
          x1={F64(i) + if note.is_struck { 0.62 } else { 0.38 }}
          x2={F64(i) + 1.38}
          y1={y}
          y2={y}
        />
      }
    </svg>
  </div>
}

fn outline(notes: [Note], highest: Int) -> Text {
  List.filled_by(notes.size, i => "{i + 1},{highest - notes[i].pitch}").join(" ")
}

view NoteName(part: Part) {
  if session.beat.note_for(part) is some(note) { <b>{pitch_name(note.pitch)}</b> }
}

// The smallest drum is at the top. score.css sizes a drum's dots by its rank.
view DrumLane() {
  live drums = session.tune.sizes.size

  <div class="lane drums">
    <p>"Drums"</p>
    <svg
      viewBox="{left_edge} -1 {width} {@drums + 1}"
      preserveAspectRatio="none"
      role="img"
      aria-label="The drum strikes"
    >
      for level in 0..@drums {
        drum = session.tune.drum_at(level)
        <path data-drum={drum.name} d={dots(drum, level)} style.--rank={Int(drum)}/>
      }
    </svg>
  </div>
}

fn dots(drum: Drum, row: Int) -> Text {
  var path = ""
  for i, beat in session.phrase {
    if beat.strikes.has(drum) { path.add("M{i + 1} {row}h0") }
  }

  path
}

// An unseen slider lies over the lanes, so they can be clicked, dragged or stepped through by key.
view Scrubber() {
  live played = session.playhead.played

  <div class="scrubber">
    <div class="playhead" style.--played={@played}></div>
    <Slider
      aria-label="Beat of this phrase"
      min="0"
      max={phrase_beats}
      at={@played}
      on.slide={playback.seek(value)}
    />
  </div>
}
