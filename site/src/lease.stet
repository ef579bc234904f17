// The years add up: each one starts from the soil that the one before it left.
import ./field { Field }
import ./grid { Spot }
import ./harvest { Harvest }
import ./plan { Plot }
import ./routine { Routine }
import ./season { Season }
import ./water

must only panic explicitly

pub data Year { season: Season, harvest: Harvest }

pub fn work(plot: Plot, routine: Routine, year_count: Size) -> List<Year> {
  claim result.size == year_count
  claim terminates
  claim every year in result {
    year.harvest.patches.sum(patch => patch.square.depth) == plot.field.total_soil
  }

  // The first year starts from the plot, and each later one from what the last left, a winter on.
  claim every i, year in result { year.season.start.field == field_after(plot, result[..i]) }

  // So from one year's last furrow to the next year's first, no square gains or loses any soil.
  claim every i in 1..result.size {
    every spot: Spot {
      result[i].season.start.field.at(spot).depth
        == result[i - 1].season.finish.field.at(spot).depth
    }
  }

  // The first year's rain lies as on the plot, and each later one's as on the last harvest map.
  claim if result.first() is some(first) { has_rain_of(first, Harvest.of(plot.field)) }
  claim every i in 1..result.size { has_rain_of(result[i], result[i - 1].harvest) }

  // Every year has the same gate and routine, and its harvest is of the field as he left it.
  claim every year in result {
    year.season == Season(year.season.start.field, plot.gate, routine)
  }

  claim every year in result { year.harvest == Harvest.of(year.season.finish.field) }

  var years = List<Year>(), field = plot.field
  for _ in 0..year_count {
    invariant field == field_after(plot, years)
    invariant field.total_soil == plot.field.total_soil and field.is_open(plot.gate)
    invariant if years.first() is some(first) { has_rain_of(first, Harvest.of(plot.field)) }
    invariant every i in 1..years.size { has_rain_of(years[i], years[i - 1].harvest) }
    invariant if years.last() is some(last) {
      if Harvest.of(field) returns map {
        last.harvest.patches.map(it => it.water) == map.patches.map(it => it.water)
      }
    }

    // The prover can find these two for itself, but has been slow to.
    invariant every i, year in years { year.season.start.field == field_after(plot, years[..i]) }

    // Each harvest so far holds all of the soil.
    invariant every year in years {
      year.harvest.patches.sum(patch => patch.square.depth) == plot.field.total_soil
    }

    season = Season(field, plot.gate, routine)
    field = season.finish.field.next_spring()
    proof water.like_soil_holds_like_water(season.finish.field, field)
    years.push(Year { harvest: Harvest.of(season.finish.field), season })
  }

  years
}

spec fn has_rain_of(year: Year, map: Harvest) -> Bool {
  map.patches.size == grid.area
    and every at, patch in map.patches { year.season.start.rain[at] == patch.water }
}

spec fn field_after(plot: Plot, years: [Year]) -> Field {
  last = years.last() else return plot.field
  last.season.finish.field.next_spring()
}
