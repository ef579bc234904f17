// When each beat of a season happens on the screen. Time is counted in ticks from the year's start.
import ./season { Beat, Deed, Season }

pub const ticks_per_pace = 100

// A check is over in a blink, so that he doesn't seem to limp, but it can still be stepped through.
table ticks_for(deed: Deed) -> Int {
  :checked(_, _)                    => 4
  :obeyed(:left) or :obeyed(:right) => 2 * ticks_per_pace
  else                              => ticks_per_pace
}

pub fn length(season: Season) -> Int { season.beats.sum(beat => ticks_for(beat.deed)) }

// `done` beats are over, and the next is `part` of the way through.
pub data Progress { done: Size, part: F64, beat_ends_at: Int? }

pub fn progress(season: Season, tick: Int) -> Progress {
  var start = 0
  for done, beat in season.beats {
    end = start + ticks_for(beat.deed)
    if tick < end {
      return Progress { done, part: F64(tick - start) / F64(end - start), beat_ends_at: end }
    }

    start = end
  }

  Progress { done: season.beats.size, part: 0.0, beat_ends_at: none }
}

// The beat to point at: the one that's under way, or else the one that has just ended. There's none
// before the first, or after the last.
pub fn beat_at(season: Season, tick: Int) -> Beat? {
  if tick <= 0 { return none }
  season.beats.get(progress(season, tick - 1).done)
}

// The order that's under way, or that the checks now being made will lead to.
pub fn order_at(season: Season, tick: Int) -> Beat? {
  season.beats[progress(season, tick).done..].first_where(beat => beat.deed is :obeyed(_))
}
