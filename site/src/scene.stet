// What the player sees of a field at one moment. The maps, the cut and the note all draw from this.
import ./grid { Spot }
import ./harvest { Harvest, Patch }
import ./ox { Check, Look, Team }
import ./routine { Routine }

must only panic explicitly

// The crop is only shown once he's done.
pub type Stage = planning | plowing | harvest

// A patch has only the water that's to be shown.
pub type Scene { pub readonly stage: Stage, pub readonly patches: List<Patch> }
  claim @patches.size == grid.area

// The year's rain stays where it fell until the harvest, which has puddles of its own. It's left
// out while the ox is at work, unless he has orders to look for it.
pub fn Scene.of(team: Team, stage: Stage, routine: Routine) -> Scene {
  claim every i, patch in result.patches { patch.square == team.field.squares[i] }
  claim if stage == :planning or (stage == :plowing and routine.has_puddle_check()) {
    every i, patch in result.patches { patch.water == team.rain[i] }
  }

  if stage == :harvest {
    return Scene { stage, patches: Harvest.of(team.field).patches }
  }

  shows_rain = stage == :planning or routine.has_puddle_check()
  patches = List.filled_by(grid.area, i => {
    Patch(team.field.squares[i], if shows_rain { team.rain[i] } else { 0 })
  })

  Scene { stage, patches }
}

pub fn Scene.at(self, spot: Spot) -> Patch { @patches[spot.index()] }

// He never tells of a puddle that the map doesn't have, or misses one that it has.
pub proof fn puddle_checks_agree_with_the_map(team: Team, routine: Routine, look: Look) {
  require routine.has_puddle_check()

  spec patch = Scene.of(team, :plowing, routine).at(team.looks_at(look))
  claim team.answer(Check { sight: :puddle, look }) == (patch.water > 0)
  claim team.answer(Check { sight: :puddle, look, is_negated: true }) == (patch.water == 0)
  claim if patch.square.ground == :hedge { not team.answer(Check { sight: :puddle, look }) }
}
