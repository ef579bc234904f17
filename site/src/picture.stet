// One of the farm's fields, as it is at this moment of the playback.
import ./current
import ./field_map { FieldMap }
import ./figures { Clod, Glance, OxFigure, Trail }
import ./motion { Stride }
import ./playback
import ./timeline

pub view Picture(number: Size, children: view(), ...svg) {
  // The season has no live value of its own here, since that slows each edit of a long routine.
  live progress = timeline.progress(playback.seasons[number], playback.tick)

  // These change once a beat, so the scene isn't worked out again for every frame.
  live done = @progress.done
  live before = playback.seasons[number].team_after(@done)
  live after =
    playback.seasons[number].team_after(min(@done + 1, playback.seasons[number].beats.size))
  live scene = playback.scene_of(@before)
  live stride = Stride.between(@before.ox, @after.ox)
  live throws = motion.throws(@before.field, @after.field)

  <FieldMap
    outline={current.farm.fields[number].plot.field}
    scene={@scene}
    stage={playback.stage}
    ...
  >
    children()
    if playback.stage == :planning { <Trail season={playback.seasons[number]}/> }
    if not playback.is_playing
        and timeline.beat_at(playback.seasons[number], playback.tick) is some(beat) {
      if beat.deed is :checked(check, answer) {
        <Glance
          spot={@before.looks_at(check.look)}
          answer={answer}
          is_for_puddle={check.sight == :puddle}
        />
      }
    }
    if @progress.part > 0.4 {
      for spot in @throws key spot.index() {
        <Clod spot={spot} heading={@after.field.at(spot).cut} part={(@progress.part - 0.4) / 0.6}/>
      }
    }
    <OxFigure pose={@stride.pose(@progress.part)}/>
  </FieldMap>
}
