// The harvest in figures: the verdict, each year's crop, and what went wrong in each field.
import fields
import icons { Icon }
import extra/data_table
import ./current
import ./desk
import ./farm { Farm, Ribbons }
import ./farms
import ./guide { MapKey }
import ./harvest { Harvest }
import ./playback
import ./set_marks { SetMarksButton }
import ./words

pub view Report() {
  <section class="panel harvest" aria-label="Harvest">
    <Years/>
    if playback.is_over { <Verdict/> }
    if playback.harvests.is_empty() {
      <p class="muted">
        "One routine works all three fields for {words.years_words(current.farm.years)}. The last "
        "harvest is the one that counts, and it’s judged by the poorest field."
      </p>
    } else {
      <Ledger/>
    }
    <MapKey stage={if playback.harvests.is_empty() { :planning } else { :harvest }}/>
  </section>
}

view Verdict() {
  live ribbons = playback.ribbons_earned

  <div
    class="verdict"
    class.paid={@ribbons > 0}
    class.unjudged={not current.has_marks}
    role="status"
  >
    <p>
      <strong>{words.verdict_words(current.has_marks, @ribbons)}</strong>
      <span>{advice(current.farm, @ribbons, playback.percents, desk.routine.card_count())}</span>
    </p>
    if current.choice is :drawn(_, _) {
      <SetMarksButton/>
    } else if @ribbons > 0 and current.choice is :numbered(number) and number + 1 < farms.all.size {
      <button on.click={current.go_to_numbered(number + 1)}>
        "Next farm" <Icon name={icons.arrow_right}/>
      </button>
    }
  </div>
}

fn advice(farm: Farm, ribbons: Ribbons, percents: [Int], card_count: Size) -> Text {
  lowest = percents.min() else return ""
  poorest = farm.fields[percents.find(lowest) else 0].name
  marks = farm.marks else return "The poorest field gave {lowest}%."
  match ribbons {
    0 => "{poorest} gave {lowest}%, and every field has to give {marks.rent}%."
    1 => "{poorest} gave {lowest}%, and the prize takes {marks.prize}%."
    2 => "It took {card_count} cards. Can you do it in {marks.par}?"
    else => "A prize crop in every field, with {card_count} cards."
  }
}

// A year's figure is kept back until its harvest has been reached.
view Years() {
  <div class="years" role="group" aria-label="Harvests">
    for year in 0..current.farm.years {
      percent = playback.poorest_by_year.get(year)
      crop = if percent is some(known) { ", {known}%" } else { "" }
      <button
        class="plain"
        aria-label="Harvest of year {year + 1}{crop}"
        aria-pressed={playback.stage != :planning and year == playback.year}
        style.--percent="{percent else 0}%"
        on.click={playback.show_harvest(year)}
      >
        <small>"Year {year + 1}"</small>
        <strong>
          if percent is some(known) { "{known}%" } else { "·" }
        </strong>
      </button>
    }
  </div>
}

pub data Entry {
  name: Text,
  percent: Int,
  sheaves: Text,
  missed: Int,
  thin: Int,
  puddled: Int,
  trampled: Int,
}

pub Entry is fields.Fields

fn entry_for(name: Str, harvest: Harvest) -> Entry {
  Entry {
    name,
    percent: harvest.percent(),
    sheaves: "{harvest.sheaves()} of {harvest.most_sheaves()}",
    missed: harvest.patches.count(patch => patch.is_missed()),
    thin: harvest.patches.count(patch => patch.is_thin()),
    puddled: harvest.patches.count(patch => patch.is_puddled()),
    trampled: harvest.patches.count(patch => patch.is_trampled()),
  }
}

fn figure_column(field: Str, label: Str) -> data_table.Column {
  data_table.column(field, label, sortable: false, numeric: true)
}

view Ledger() {
  live entries = List.filled_by(playback.harvests.size, i => {
    entry_for(current.farm.fields[i].name, playback.harvests[i])
  })

  live columns = [
    data_table.column("name", "Year {playback.last_reaped_year + 1}", sortable: false),
    figure_column("percent", "Crop"),
    figure_column("sheaves", "Sheaves"),
    figure_column("missed", "Missed"),
    figure_column("thin", "Thin"),
    figure_column("puddled", "Puddled"),
    figure_column("trampled", "Trampled"),
  ]
  live table = data_table.table(@entries, entry => entry.name, @columns)

  <data_table.Table table={@table} label="Ledger" class="ledger" cards={false}>
    view cell(entry, field) {
      if field == "percent" {
        <strong class.danger={current.farm.is_short_of_rent(entry.percent)}>
          "{entry.percent}%"
        </strong>
      } else {
        "{@table.cell_text(entry, field)}"
      }
    }
  </data_table.Table>
}
