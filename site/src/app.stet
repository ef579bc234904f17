import widgets/dialog
import widgets/toasts
import widgets/tooltips
import ./controls { Controls }
import ./desk
import ./editor { Editor }
import ./farms
import ./fields_panel { FieldsPanel }
import ./guide { HintButton, RulesButton }
import ./keys
import ./report { Report }
import ./ribbons { Goals, Pips }
import ./sharing { ShareButton }
import ./survey { Survey }

view Page() {
  <div class="page" on.keydown={keys.press(event)}>
    <header class="masthead">
      <hgroup>
        <h1>"Orders for the Ox"</h1>
        <p>"Every furrow throws its soil to the right, and the years add up."</p>
      </hgroup>
      <FarmPicker/>
      <div class="masthead-tools"><ShareButton/><RulesButton/></div>
    </header>
    <main>
      <Brief/>
      <div class="stage"><FieldsPanel/><Controls/></div>
      <Editor/>
      <div class="report"><Report/><Survey/></div>
    </main>
    <dialog.ConfirmDialog/>
    <toasts.ToastList/>
    <tooltips.Tooltips/>
  </div>
}

view FarmPicker() {
  <nav aria-label="Farms">
    for number, farm in farms.all {
      <button
        class="plain"
        aria-label="Farm {number + 1}: {farm.name}"
        data-tip={farm.name}
        aria-current={if number == desk.farm_number { "true" }}
        on.click={desk.go_to_farm(number)}
      >
        "{number + 1}"
        <Pips farm={farm}/>
      </button>
    }
  </nav>
}

view Brief() {
  <section class="brief">
    <div>
      <h2>{desk.farm.name} <small>"{desk.farm.years} years"</small></h2>
      <div class="story">"{desk.farm.story} " <HintButton/></div>
    </div>
    if desk.farm.marks is some(marks) { <Goals farm={desk.farm} marks={marks}/> }
  </section>
}
