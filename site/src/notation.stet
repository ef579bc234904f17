// A routine as one line of text, such as "lower until.grass.ahead walk end". A check that's negated
// is written as in "if.no.hedge.right".
import ./ox { Check, Look, Order, Sight }
import ./routine { Card, Line, Routine }

pub fn write(routine: Routine) -> Text { routine.lines.map(line => card_word(line.card)).join(" ") }

fn card_word(card: Card) -> Text {
  match card {
    :order(order) => order.name
    :until(check) => "until.{check_words(check)}"
    :when(check) => "if.{check_words(check)}"
    :repeat => "repeat"
    :end => "end"
  }
}

fn check_words(check: Check) -> Text {
  negation = if check.is_negated { "no." } else { "" }
  "{negation}{check.sight.name}.{check.look.name}"
}

pub fn read(text: Str) -> Routine? {
  var lines = List<Line>()
  for word in text.words() {
    lines.push(Line { id: lines.size, card: try read_card(word) })
  }

  Routine.of(lines)
}

fn read_card(word: Str) -> Card? {
  match word.cut('.') {
    ("repeat", none) => Card.repeat
    ("end", none) => Card.end
    (name, none) => Card.order(try Order.from_name(name))
    ("until", some(check)) => Card.until(try read_check(check))
    ("if", some(check)) => Card.when(try read_check(check))
    else => none
  }
}

fn read_check(words: Str) -> Check? {
  (sight, look) = (words.strip_prefix("no.") else words).cut('.')
  Check {
    sight: try Sight.from_name(sight),
    look: try Look.from_name(try look),
    is_negated: words.starts_with("no."),
  }
}
