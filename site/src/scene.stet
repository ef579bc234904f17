// What the player sees of a field at one moment. The maps, the cut and the note all draw from this.
import ./field { Count }
import ./grid
import ./harvest { Harvest, Patch, patches_of }
import ./ox { Check, Look, Team }

must only panic explicitly

// The crop is only shown once he's done.
pub type Stage = planning | plowing | harvest

// A patch has only the water that's to be shown.
pub type Scene { pub readonly patches: List<Patch> }
  claim @patches.size == grid.area

const no_water: List<Count> = List.filled(grid.area, 0)

// The year's rain stays where it fell until the harvest, which has puddles of its own. It's left
// out while the ox is at work, unless he has orders to look for it.
pub fn Scene.of(team: Team, stage: Stage, looks_for_puddles: Bool) -> Scene {
  claim every i, patch in result.patches { patch.square == team.field.squares[i] }
  claim if stage == :planning or (stage == :plowing and looks_for_puddles) {
    every i, patch in result.patches { patch.water == team.rain[i] }
  }

  patches = match stage {
    :harvest => Harvest.of(team.field).patches
    :plowing if not looks_for_puddles => patches_of(team.field, no_water)
    :planning | :plowing => patches_of(team.field, team.rain)
  }

  Scene { patches }
}

// He never tells of a puddle that the map doesn't have, or misses one that it has.
pub proof fn puddle_checks_agree_with_the_map(team: Team, look: Look) {
  spec scene = Scene.of(team, :plowing, looks_for_puddles: true)
  spec patch = scene.patches[team.looks_at(look).index()]
  claim team.answer(Check { sight: :puddle, look }) == (patch.water > 0)
  claim team.answer(Check { sight: :puddle, look, is_negated: true }) == (patch.water == 0)
  claim if patch.square.ground == :hedge { not team.answer(Check { sight: :puddle, look }) }
}
