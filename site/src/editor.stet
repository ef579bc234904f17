// The deck of cards, and the routine that's built from them.
import icons { Icon }
import extra/sortable { Sortable }
import widgets/toasts
import ./current
import ./cursor
import ./desk
import ./history
import ./ox { Check, Look, Sight }
import ./playback
import ./routine { Card, Line, Routine, max_lines }
import ./words

const deck: List<Card> = [
  :order(:left),
  :order(:walk),
  :order(:right),
  :order(:lower),
  :order(:back),
  :order(:lift),
  :until(Check { sight: :grass, look: :ahead }),
  :when(Check { sight: :hedge, look: :ahead }),
  :repeat,
]

pub view Editor() {
  <section class="editor" aria-label="Routine">
    <div id="deck" class="deck" role="group" aria-label="Cards to add">
      for i, card in deck key i { <DeckCard card={card}/> }
    </div>
    <Toolbar/>
    if desk.can_bring_back {
      <button class="small" on.click={desk.bring_back_spare()}>
        <Icon name={icons.archive_restore}/>"Bring back my routine"
      </button>
    }
    if desk.routine.lines.is_empty() {
      <p class="no-cards">"The ox has no orders yet. Press a card above to give him one."</p>
    }
    <Sortable
      class="routine"
      key={current.farm.id}
      items={desk.routine.lines}
      id={line => line.id}
      name={line => words.card_words(line.card)}
      label="The routine’s cards"
      on.move={move(value.id, value.before)}
    >
      view row(line) { <RoutineRow line={line}/> }
    </Sortable>
  </section>
}

fn move(id: Int, before: Int?) {
  desk.move(id, before) catch refusal {
    toasts.show("That can’t go there. {words.refusal_words(refusal)}", kind: :warning)
  }
}

view DeckCard(card: Card) {
  action add() {
    overlap if running

    if not desk.add(card) {
      toasts.show("There’s no room: a routine can have {max_lines} lines.", kind: :warning)
    }

    await next_draw()
    Window.scroll_into_view("deck")
    Window.scroll_into_view("cursor-line")
  }

  <button
    class="plain order-card {suit(card)}"
    aria-label="Add {words.card_title(card)}"
    data-tip={words.card_help(card)}
    on.click={add()}
  >
    <CardIcon card={card}/>
    {words.card_title(card)}
  </button>
}

table suit(card: Card) -> Literal {
  :order(:lower) or :order(:lift) => "plow"
  :order(_)                       => "pace"
  else                            => "block"
}

view CardIcon(card: Card) {
  match card {
    :order(:walk) => <Icon name={icons.arrow_up}/>
    :order(:left) => <Icon name={icons.corner_up_left}/>
    :order(:right) => <Icon name={icons.corner_up_right}/>
    :order(:back) => <Icon name={icons.arrow_down}/>
    :order(:lower) => <Icon name={icons.arrow_down_to_line}/>
    :order(:lift) => <Icon name={icons.arrow_up_from_line}/>
    :until(_) => <Icon name={icons.repeat}/>
    :when(_) => <Icon name={icons.eye}/>
    :repeat => <Icon name={icons.infinity}/>
    :end => {}
  }
}

view Toolbar() {
  <header class="toolbar">
    <h3>"Routine"</h3>
    <span class="card-count">{desk.routine.card_count().with_noun("card", "cards")}</span>
    <Tool label="Undo" disabled={not history.can_undo} on.click={history.undo_step()}>
      <Icon name={icons.undo_2}/>
    </Tool>
    <Tool label="Redo" disabled={not history.can_redo} on.click={history.redo_step()}>
      <Icon name={icons.redo_2}/>
    </Tool>
    <Tool
      label="Clear the routine"
      disabled={desk.routine.lines.is_empty()}
      on.click={desk.replace_routine(Routine.empty())}
    >
      <Icon name={icons.trash_2}/>
    </Tool>
  </header>
}

view Tool(label: Str, children: view(), ...button) {
  <button class="ghost icon small" aria-label={label} data-tip={label} ...>children()</button>
}

view RoutineRow(line: Line) {
  live at: Size = desk.routine.position_of(line.id) else 0
  live depth_below = desk.routine.depth_at(min(@at + 1, desk.routine.lines.size))
  live depth = @depth_below - max(line.card.nesting(), 0)
  live title = "{words.card_title(line.card)}, line {@at + 1}"
  live has_cursor = desk.gap == @at + 1

  <div
    id={if @has_cursor { "cursor-line" }}
    class="line"
    aria-current={if playback.active_line == @at { "step" }}
    style.--depth="{@depth}"
    style.--depth-below="{@depth_below}"
  >
    <span class="line-number">"{@at + 1}"</span>
    <div
      class="order-card {suit(line.card)}"
      class.closing={line.card == :end}
      on.click={cursor.put_under(line.id)}
    >
      <CardIcon card={line.card}/>
      <span class="title">{words.card_title(line.card)}</span>
      if line.card.check() is some(check) {
        <CheckFields check={check} title={@title} on.pick={desk.set_check(line.id, value)}/>
      }
      <span class="line-tools">
        <button class="plain add-under" aria-label="Add cards under {@title}">
          <Icon name={icons.plus}/>
        </button>
        if line.card != :end {
          <button
            class="plain"
            aria-label="Remove {@title}"
            on.click={
              event.stop_propagation()
              desk.remove(line.id)
            }
          >
            <Icon name={icons.x}/>
          </button>
        }
      </span>
    </div>
    if @has_cursor { <div class="cursor">"new cards go here"</div> }
  </div>
}

view CheckFields(check: Check, title: Str, on.pick: Check) {
  fn pick_sight(choice: Str) {
    sight = Sight.from_name(choice.strip_prefix("no ") else choice) else return
    on.pick(Check { ..check, sight, is_negated: choice.starts_with("no ") })
  }

  <select
    aria-label="Ground for {title}"
    value={words.sight_words(check.sight, check.is_negated)}
    on.change={pick_sight(value)}
  >
    for is_negated in [false, true] {
      for sight in Sight.all {
        choice = words.sight_words(sight, is_negated)
        <option value={choice}>{choice}</option>
      }
    }
  </select>
  <select
    aria-label="Direction for {title}"
    value={check.look}
    on.change={on.pick(Check { ..check, look: value })}
  >
    for look in Look.all {
      <option value={look.name}>{words.look_words(look)}</option>
    }
  </select>
}
