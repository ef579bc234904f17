// The years add up: each one starts from the soil that the one before it left.
import ./grid { Spot }
import ./harvest { Harvest }
import ./plan { Plot }
import ./routine { Routine }
import ./season { Season }

pub data Year { season: Season, harvest: Harvest }

pub fn work(plot: Plot, routine: Routine, year_count: Size) -> List<Year> {
  claim result.size == year_count
  claim every year in result {
    year.harvest.patches.sum(patch => patch.square.depth) == plot.field.total_soil
  }

  var years = List<Year>(), field = plot.field
  for _ in 0..year_count {
    season = Season(field, plot.gate, routine)
    field = season.finish.field.next_spring()
    years.push(Year { harvest: Harvest.of(season.finish.field), season })
  }

  years
}
