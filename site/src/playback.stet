// Plays a routine through the years. All of a farm's oxen work at once, to the same clock.
import ./current
import ./desk
import ./farm { Ribbons }
import ./harvest { Harvest }
import ./lease { Year }
import ./motion { path_of }
import ./my_farms
import ./ox { Team }
import ./ribbons
import ./scene { Scene, Stage }
import ./season { Beat, Season }
import ./timeline { ticks_per_pace }

pub table Speed | label: Str | paces_per_second: Int {
  amble         | "Amble"    | 2
  trot          | "Trot"     | 7
  gallop        | "Gallop"   | 25
}

const lapse_ms = 1300
const harvest_pause = 1100ms

// Every year of every field. It's empty until the ox is set going.
var leases: List<List<Year>> = []
pub var year: Size = 0
pub var tick = 0
pub var is_playing = false
pub var speed = Speed.trot

// How many years' harvests have been reached so far.
var years_seen: Size = 0

// This year's plowing in each field.
pub live seasons: List<Season> = if @leases.is_empty() {
  current.farm.fields.map(it => Season(it.plot.field, it.plot.gate, desk.routine))
} else {
  @leases.map(years => years[@year].season)
}

// The extra pace leaves a moment to see where the slowest ox has stopped.
pub live year_length = (@seasons.map(timeline.length).max() else 0) + ticks_per_pace

pub live stage: Stage = if @leases.is_empty() {
  :planning
} else if @tick < @year_length {
  :plowing
} else {
  :harvest
}

// This is a value of its own, so that an edit that doesn't change it makes no new scenes.
live looks_for_puddles = desk.routine.has_puddle_check()

pub fn scene_of(team: Team) -> Scene { Scene.of(team, @stage, @looks_for_puddles) }

// A year in which he takes the last one's path in every field has nothing new to watch.
live is_time_lapse = @year > 0
  and @leases.all(years => path_of(years[@year].season) == path_of(years[@year - 1].season))

pub live is_over = @stage == :harvest and @year + 1 == @leases[0].size

// While a later year is being plowed, the ledger still shows the one before it.
pub live last_reaped_year = if @stage == :harvest { @year } else { @year - 1 }
pub live harvests: List<Harvest> = @leases.filter_map(it => it.get(@last_reaped_year)?.harvest)
pub live percents = @harvests.map(harvest => harvest.percent())
pub live ribbons_earned: Ribbons = current.farm.ribbons_for(@percents, desk.routine.card_count())

pub live poorest_by_year = List.filled_by(@years_seen, year => {
  @leases.map(years => years[year].harvest.percent()).min() else 0
})

// These are about the field that's on the large map.
pub live season = @seasons[current.field_number]
pub live has_stopped = @tick > timeline.length(@season)

// At speed, the checks would only be a flicker.
pub live beat: Beat? = if @is_playing {
  timeline.order_at(@season, @tick)
} else {
  timeline.beat_at(@season, @tick)
}

// The position of the card that he's following, or that he couldn't.
pub live active_line: Size? = match @season.ending {
  :hedge(line) | :stuck(line) if @has_stopped => line
  else => @beat?.line
}

// What's been played is no longer true once the orders, the fields or the years have changed.
task rewind_after_a_change {
  restart on current.farm.id, current.farm.fields, current.farm.years, desk.routine

  rewind()
}

task play {
  run while @is_playing

  loop {
    await play_to_harvest()
    if @is_over { break }
    await sleep(harvest_pause)
    go_to(@year + 1, 0)
  }

  @is_playing = false
}

fn play_to_harvest() {
  var last_frame = await Window.next_frame()
  while @stage == :plowing {
    now = await Window.next_frame()

    // A hidden tab gets no frames, so a long gap is cut short.
    ms = (now - last_frame).to_int_clamped(1, 250)
    last_frame = now
    usual = @speed.paces_per_second * ticks_per_pace * ms / 1000
    lapse = if @is_time_lapse { @year_length * ms / lapse_ms } else { 0 }
    go_to(@year, @tick + max(max(usual, lapse), 1))
  }
}

fn go_to(new_year: Size, new_tick: Int) {
  if @leases.is_empty() {
    @leases = current.farm.fields.map(it => lease.work(it.plot, desk.routine, current.farm.years))
  }

  @year = new_year
  @tick = new_tick.clamp(0, @year_length)
  @years_seen = max(@years_seen, @last_reaped_year + 1)
  if @is_over and not my_farms.is_out_of_date(current.farm.id) {
    ribbons.record(current.farm.id, @ribbons_earned)
  }
}

pub fn rewind() {
  (@leases, @year, @tick, @years_seen, @is_playing) = ([], 0, 0, 0, false)
}

pub fn set_speed(chosen: Speed) { @speed = chosen }

pub fn play_or_pause() {
  if @is_playing {
    @is_playing = false
    return
  }

  if @stage == :planning or @is_over { go_to(0, 0) }
  if @stage == :harvest { go_to(@year + 1, 0) }
  @is_playing = true
}

// Finishes one card in the field that's on the large map.
pub fn step() {
  if @is_over { return }
  @is_playing = false
  if @stage == :harvest { go_to(@year + 1, 0) }
  after_the_last = if @has_stopped { @year_length } else { @tick + 1 }
  go_to(@year, timeline.progress(@season, @tick).beat_ends_at else after_the_last)
}

pub fn scrub_to(new_tick: Int) {
  @is_playing = false
  go_to(@year, new_tick)
}

pub fn show_harvest(of_year: Size) {
  @is_playing = false

  // Years differ in length, so he has to be in this one before its end is known.
  go_to(of_year, 0)
  go_to(of_year, @year_length)
}
