// The controls for which piles each voice follows, and for the key, the scale and the drums.
import ../drums { Drum }
import ../session
import ../tune { Key, Part, Scale }
import ../words { Treasure }
import ./steady

pub view Voices() {
  <section class="panel">
    <hgroup>
      <h2>"Who sings what"</h2>
      <p>
        "A voice adds up the piles that you pick, and climbs that many steps of the scale. At the top of its range it turns back."
      </p>
    </hgroup>
    <div class="tuning">
      <select
        aria-label="Key"
        value={session.tune.key}
        on.change={session.change((edit it) => it.key = value)}
      >
        for key in Key.all { <option value={key.name}>{key.label}</option> }
      </select>
      <select
        aria-label="Scale"
        value={session.tune.scale}
        on.change={session.change((edit it) => it.scale = value)}
      >
        for scale in Scale.all { <option value={scale.name}>{scale.label}</option> }
      </select>
    </div>
    for part in Part.all { <VoiceControls part={part}/> }
    <DrumControls/>
  </section>
}

view VoiceControls(part: Part) {
  live voice = session.tune.voice(part)

  <div class="voice {part.name}">
    <Switch
      label={part.label}
      is_on={@voice.is_on}
      on.switch={session.change((edit it) => it.voice(part).is_on = value)}
    />
    if @voice.is_on {
      <label class="holds">
        <input
          type="checkbox"
          aria-label="Hold repeats in the {part.name}"
          checked={@voice.holds}
          on.change={session.change((edit it) => it.voice(part).holds = checked)}
        />
        "Hold repeats"
      </label>
      <PilePicker part={part}/>
    }
  </div>
}

// It's held from the press, since that may enter a number that was being typed.
view Switch(label: Str, is_on: Bool, on.switch: Bool) {
  id: HtmlName = "switch-{label}"

  <label class="name" on.pointerdown={steady.hold(id)}>
    <input
      id={id}
      type="checkbox"
      role="switch"
      checked={is_on}
      on.change={
        steady.hold(id)
        on.switch(checked)
      }
    />
    {label}
  </label>
}

view PilePicker(part: Part) {
  live follows = session.tune.voice(part).follows[..session.tune.sizes.size + 1].list()
  live is_digit_sum = not @follows.has(false)

  <div class="picker" role="group" aria-label="The piles that the {part.name} follows">
    <button
      aria-label="All piles for the {part.name}"
      aria-pressed={@is_digit_sum}
      on.click={session.change((edit it) => it.voice(part).follows.fill(not @is_digit_sum))}
    >
      "all"
    </button>
    for level, is_followed in @follows key level {
      things = Treasure.at(level).plural
      <button
        aria-label="{things} for the {part.name}"
        aria-pressed={is_followed}
        on.click={session.change((edit it) => it.voice(part).follows[level] = not is_followed)}
      >
        {things}
      </button>
    }
  </div>
  if not @follows.has(true) {
    <small>"With no piles, the {part.name} stays on one note."</small>
  }
}

view DrumControls() {
  <div class="voice drums">
    <Switch
      label="Drums"
      is_on={session.tune.has_drums}
      on.switch={session.change((edit it) => it.has_drums = value)}
    />
    if session.tune.has_drums {
      <label class="first-drum">
        "First drum"
        <select
          value={session.tune.first_drum}
          on.change={session.change((edit it) => it.first_drum = value)}
        >
          for drum in Drum.all { <option value={drum.name}>{drum.name}</option> }
        </select>
      </label>
    }
    <small role="status">
      if session.tune.has_drums and session.tune.coins_drum() != session.tune.first_drum {
        "These piles need {session.tune.sizes.size} drums, and none is bigger than the gong, so the coins strike the {session.tune.coins_drum().name}."
      } else {
        "One strike for each carry"
      }
    </small>
  </div>
}
