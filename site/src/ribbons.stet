// The most ribbons that each farm has ever won in this browser.
import icons { Icon }
import json { Json }
import storage
import ./farm { Farm, Marks, Ribbons }

data Won { by_farm: Map<Text, Ribbons> = Map() }
Won is Json

live won = storage.slot("ox.ribbons", Won {})

fn best_for(id: Str) -> Ribbons { @won.value.by_farm.get(id) else 0 }

pub fn record(id: Str, count: Ribbons) {
  if count <= best_for(id) { return }
  @won.change(it => it.by_farm[id] = max(count, it.by_farm.get(id) else 0))
}

pub fn take_back(id: Str) {
  @won.change(it => it.by_farm.retain((other, _) => other != id))
}

pub view Goals(farm: Farm, marks: Marks) {
  <ul class="goals" aria-label="Ribbons">
    <Goal title="Pay the rent" is_won={best_for(farm.id) >= 1}>"{marks.rent}% in each field"</Goal>
    <Goal title="Prize crop" is_won={best_for(farm.id) >= 2}>"{marks.prize}% in each field"</Goal>
    <Goal title="Few words" is_won={best_for(farm.id) >= 3}>"the prize in {marks.par} cards"</Goal>
  </ul>
}

view Goal(title: Str, is_won: Bool, children: view()) {
  <li class.won={is_won}>
    <Icon name={icons.award}/>
    <strong>{title}</strong>
    <small>children()</small>
    if is_won { <span class="sr-only">"Won"</span> }
  </li>
}

pub view Pips(farm_id: Str) {
  <span class="pips" aria-hidden="true">
    for i in 0..3 { <span class.won={i < best_for(farm_id)}></span> }
  </span>
}
