import ./farms
import ./helpers { copy_of, both_strips, every_strip, plot_of, routine_of }

fn draft(name: Str) -> Draft { Draft.of(farms.all[0], name) }

test "a name has 1 to 30 characters once it's trimmed, as a reader would count them" {
  letter = each("x", "é", "e\u{301}", "🐂", "👩\u{200d}🌾")
  expect Drawing.of(draft(" \u{a0}{letter.repeat(30)}\t")).name == letter.repeat(30)
  expect Drawing.of(draft(letter)).name == letter
  for name in ["", " \u{3000}", letter.repeat(31), "a\nb"] {
    expect Drawing.of(draft(name)) fails :name
  }
}

test "a lease has 1 to 8 years" {
  for years in 1..=8 {
    expect Drawing.of(Draft { ..draft("A"), years }).years == years
  }

  for years in [some(-1), some(0), some(9), none] {
    expect Drawing.of(Draft { ..draft("A"), years }) fails :years
  }
}

test "each field needs cropland" {
  number = each(0..3)
  var bare = draft("A")
  bare.land[number] = Sketch.of(plot_of([">.."]))
  expect Drawing.of(bare) fails :no_cropland(which) and which == number
}

test "until the marks are set, even a full crop wins nothing" {
  farm = copy_of(1).farm("id")
  expect farm.marks is none and farm.ribbons_for([100, 100, 100], 0) == 0
  expect copy_of(1).with_plowman(routine_of("lower until.grass.ahead walk end")) fails :poor_crop
}

test "the marks follow from the plowman's poorest field" {
  expect copy_of(1).with_plowman(routine_of(both_strips)).farm("id").marks
    == Marks { rent: 90, prize: 100, par: 7 }
  expect copy_of(7).with_plowman(routine_of(every_strip)).farm("id").marks
    == Marks { rent: 73, prize: 83, par: 12 }
}

test "just half a crop is enough for marks" {
  sketch = Sketch.of(plot_of([">99", "..."]))
  drawing = Drawing.of(Draft { name: "Half", years: 1, land: [sketch, sketch, sketch] })
  expect drawing.with_plowman(routine_of("lower walk")).farm("id").marks
    == Marks { rent: 40, prize: 50, par: 2 }
}

test "a packed farm that's cut short anywhere can't be unpacked" {
  sent = copy_of(1, name: each("\}", "é", "Ox\}")).with_plowman(routine_of(both_strips))
  text = sent.packed()
  expect Drawing.unpack(text) == sent
  for size in 0..text.size { expect Drawing.unpack(text.first_bytes(size)) is none }
}

test "a farm that couldn't have been drawn can't be unpacked" {
  drawing = copy_of(1, name: "Ox")
  (text, field) = (json.encode(drawing), json.encode(drawing.land[0]) + ",")
  expect Drawing.unpack(codec.base64_url(text)) == drawing
  forgeries: List<(Text, Text)> = [
    ("Ox", ""),
    ("Ox", " Ox"),
    ("Ox", `O\nx`),
    ("Ox", "x".repeat(31)),
    (":2,", ":0,"),
    (":2,", ":9,"),
    (field, ""),
    (field, field + field),
    ("6", "."),
    (">", "."),
    (">6", ">>"),
    (`:"#`, `:".`),
    (`"plowman":""`, `"plowman":"repeat"`),
    (`"plowman":"`, `"plowman":"walk` + " walk".repeat(60)),
    (`,"plowman":""`, ""),
  ]
  for (part, forged) in forgeries {
    expect text.contains(part)
    expect Drawing.unpack(codec.base64_url(text.replace(part, forged))) is none
  }
}
