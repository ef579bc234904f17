import widgets/dialog
import widgets/menus
import widgets/toasts
import widgets/tooltips
import ./board { Board }
import ./clipboard { BrowserCopier, Copier, UncopiedLink }
import ./controls { Controls }
import ./current
import ./drawing { Drawing }
import ./editor { Editor }
import ./estate { Estate }
import ./farms
import ./farm_tools { FarmTools }
import ./fields_panel { FieldsPanel }
import ./guide { RulesButton }
import ./keys
import ./my_farms
import ./report { Report }
import ./ribbons { Goals, Pips }
import ./sharing { ShareButton }
import ./survey { Survey }
import ./words

with Copier = BrowserCopier {}

// A drawn farm is never deleted without a yes.
claim before my_farms.delete(_) { dialog.confirm returned true }

// A farm's marks are never replaced by another routine's without a yes.
claim before Estate.replace(estate, id, drawing) {
  if estate.drawings.get(id) is some(was) and was.plowman != drawing.plowman {
    Drawing.marks(was) returned none or dialog.confirm returned true
  }
}

view Page() {
  <div class="page" on.keydown={keys.press(event)}>
    <header class="masthead">
      <hgroup>
        <h1>"Orders for the Ox"</h1>
        <p>"Every furrow throws its soil to the right, and the years add up."</p>
      </hgroup>
      <FarmPicker/>
      <div class="masthead-tools"><ShareButton/><RulesButton/></div>
    </header>
    <main>
      <Brief/>
      <div class="stage"><FieldsPanel/><Controls/></div>
      <Editor/>
      <div class="report"><Report/><Survey/></div>
    </main>
    <Board/>
    <UncopiedLink/>
    <dialog.ConfirmDialog/>
    <toasts.ToastList/>
    <tooltips.Tooltips/>
  </div>
}

view FarmPicker() {
  <nav aria-label="Farms">
    for number, farm in farms.all {
      <button
        class="plain"
        aria-label="Farm {number + 1}: {farm.name}"
        data-tip={farm.name}
        aria-current={if farm.id == current.farm.id { "true" }}
        on.click={current.go_to_numbered(number)}
      >
        "{number + 1}"
        <Pips farm_id={farm.id}/>
      </button>
    }
    <MyFarms/>
  </nav>
}

view MyFarms() {
  <menus.Menu
    class="plain my-farms"
    popup_class="farm-list"
    aria-current={if current.choice is :drawn(_, _) { "true" }}
  >
    view label() { "My farms" }
    for id, drawing in my_farms.all.drawings {
      <menus.RadioItem checked={id == current.farm.id} on.click={current.go_to_drawn(id)}>
        <span class="farm-name">{drawing.name}</span>
        <Pips farm_id={id}/>
      </menus.RadioItem>
    }
    if my_farms.all.drawings.is_empty() {
      <menus.MenuItem disabled>"None yet. Try “Make a farm”."</menus.MenuItem>
    }
  </menus.Menu>
}

view Brief() {
  <section class="brief">
    <div>
      <h2>{current.farm.name} <small>{words.years_words(current.farm.years)}</small></h2>
      <div class="story">{current.farm.story}</div>
      <FarmTools/>
    </div>
    if current.farm.marks is some(marks) {
      <Goals farm={current.farm} marks={marks}/>
    } else {
      <p class="no-marks">
        <strong>"No marks yet."</strong>
        <small>"Set them after the last harvest."</small>
      </p>
    }
  </section>
}
