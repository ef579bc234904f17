// The farm's fields: one large, and all of them small, as tabs.
import widgets/tabs
import ./controls { Commentary }
import ./current
import ./picture { Picture }
import ./playback
import ./survey

pub view FieldsPanel() {
  <div class="fields">
    <tabs.Panel id="fields" class="big-map">
      <Picture
        number={current.field_number}
        role="application"
        aria-label="Map of the field. The arrow keys survey its squares."
        tabindex="0"
        on.keydown={survey.move_by_key(event)}
      >
        <survey.Pegs/>
      </Picture>
      <Commentary/>
    </tabs.Panel>
    <tabs.Tabs
      id="fields"
      aria-label="Fields"
      items={List.filled_by(current.farm.fields.size, i => i)}
      selected={current.field_number}
      on.select={current.show_field(value)}
    >
      view label(number) {
        <Picture number={number} aria-hidden="true"/>
        <span class="field-name">{current.farm.fields[number].name}</span>
        if playback.stage == :harvest and playback.percents.get(number) is some(percent) {
          <span class="field-crop" class.danger={current.farm.is_short_of_rent(percent)}>
            "{percent}%"
          </span>
        }
      }
    </tabs.Tabs>
  </div>
}
