// The farm's fields: one large, and all of them small, as tabs.
import widgets/tabs
import ./desk
import ./field_map { FieldMap }
import ./figures { OxFigure, Trail }
import ./harvest { Harvest }
import ./motion { Stride }
import ./season { Season }

pub view FieldsPanel() {
  <div class="fields">
    <tabs.Panel id="fields" class="big-map"><Picture number={desk.field_number}/></tabs.Panel>
    <tabs.Tabs
      id="fields"
      aria-label="Fields"
      items={List.filled_by(desk.farm.fields.size, i => i)}
      selected={desk.field_number}
      on.select={desk.show_field(value)}
    >
      view label(number) {
        <Picture number={number}/>
        <span class="field-name">{desk.farm.fields[number].name}</span>
      }
    </tabs.Tabs>
  </div>
}

view Picture(number: Size) {
  live plot = desk.farm.fields[number].plot
  live season = Season(@plot.field, @plot.gate, desk.routine)

  <FieldMap
    outline={@plot.field}
    land={Harvest.of(@plot.field)}
    stage={:planning}
    aria-hidden="true"
  >
    <Trail season={@season}/>
    <OxFigure pose={Stride.between(@season.start.ox, @season.start.ox).pose(0.0)}/>
  </FieldMap>
}
