// The buttons that set the ox going, and the line that says what he's doing.
import icons { Icon }
import ./current
import ./playback { Speed }
import ./words

pub view Controls() {
  <div class="controls" role="group" aria-label="Playback">
    <button class="primary play" on.click={playback.play_or_pause()}>
      <Icon name={if playback.is_playing { icons.pause } else { icons.play }}/>
      {@play_label}
    </button>
    <button data-tip="Follow one card" disabled={playback.is_over} on.click={playback.step()}>
      <Icon name={icons.step_forward}/>
      "Step"
    </button>
    <button
      data-tip="Skip to the last harvest"
      disabled={playback.is_over}
      on.click={playback.show_harvest(current.farm.years - 1)}
    >
      <Icon name={icons.wheat}/>
      "Harvest"
    </button>
    <button
      class="icon"
      aria-label="Back to the gate"
      data-tip="Back to the gate"
      disabled={playback.stage == :planning}
      on.click={playback.rewind()}
    >
      <Icon name={icons.rotate_ccw}/>
    </button>
    <input
      type="range"
      aria-label="Time of year"
      min="0"
      max={playback.year_length}
      value={playback.tick}
      on.input={playback.scrub_to(value)}
    />
    <select aria-label="Speed" value={playback.speed} on.change={playback.set_speed(value)}>
      for speed in Speed.all { <option value={speed.name}>{speed.label}</option> }
    </select>
  </div>
}

live play_label: Text = if playback.is_playing {
  "Pause"
} else if playback.stage == :planning or playback.is_over {
  "Plow"
} else {
  "Go on"
}

// A screen reader hears each step, but not the stream of them while he's playing.
pub view Commentary() {
  <p class="commentary" aria-live={if playback.is_playing { "off" } else { "polite" }}>
    <strong>{@heading}</strong>
    <span>{@remark}</span>
    if playback.is_over {
      <em>{words.verdict_words(current.has_marks, playback.ribbons_earned)}</em>
    }
  </p>
}

live heading: Text = match playback.stage {
  :planning => "The plan"
  :plowing => "Year {playback.year + 1} of {current.farm.years}"
  :harvest => "Harvest {playback.year + 1} of {current.farm.years}"
}

live remark: Text = if playback.beat is some(beat) {
  words.beat_words(beat)
} else if playback.stage == :planning or playback.has_stopped {
  words.ending_words(playback.season.ending)
} else if playback.tick > 0 {
  "He looks about him."
} else {
  "He’s at the gate."
}
