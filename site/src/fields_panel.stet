// The farm's fields: one large, and all of them small, as tabs.
import widgets/tabs
import ./controls { Commentary }
import ./desk
import ./picture { Picture }
import ./playback

pub view FieldsPanel() {
  <div class="fields">
    <tabs.Panel id="fields" class="big-map">
      <Picture number={desk.field_number} role="img" aria-label="Map of the field"/>
      <Commentary/>
    </tabs.Panel>
    <tabs.Tabs
      id="fields"
      aria-label="Fields"
      items={List.filled_by(desk.farm.fields.size, i => i)}
      selected={desk.field_number}
      on.select={desk.show_field(value)}
    >
      view label(number) {
        <Picture number={number} aria-hidden="true"/>
        <span class="field-name">{desk.farm.fields[number].name}</span>
        if playback.stage == :harvest and playback.percents.get(number) is some(percent) {
          <span class="field-crop" class.danger={percent < desk.farm.rent}>"{percent}%"</span>
        }
      }
    </tabs.Tabs>
  </div>
}
