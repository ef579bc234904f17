// The farms, from the easiest to the hardest. Their fields are drawn in plans/.
import ./farm { Farm, Marks, acres, orders }

pub const all: List<Farm> = [
  there_and_back,
  balks,
  crooked_mile,
  broad_acre,
  deep_side,
  old_ridges,
  gores,
  long_lease,
]

const there_and_back_plans: Str = embed "plans/there-and-back.txt"

const there_and_back = Farm {
  id: "there-and-back",
  name: "There and Back",
  story: "Each field has two strips. The ox knows the way out along the first. Bring him home "
    + "along the second.",
  hint: "A turn takes him one square on and one square over, so two right turns bring him "
    + "back two strips down. Then he needs another Until.",
  years: 2,
  marks: Marks { rent: 90, prize: 100, par: 7 },
  starter: orders("lower until.grass.ahead walk end"),
  plowman: orders("lower until.grass.ahead walk end right right until.grass.ahead walk end"),
  fields: acres(there_and_back_plans),
}

const balks_plans: Str = embed "plans/balks.txt"

const balks = Farm {
  id: "balks",
  name: "The Balks",
  story: "Three strips, or four, or five: the ox can’t count, so your routine mustn’t need to.",
  hint: "Go out and turn right twice, then come back and turn left twice. Put all of that in "
    + "a Repeat, and let the hedge end the day.",
  years: 3,
  marks: Marks { rent: 90, prize: 100, par: 10 },
  starter: orders("lower until.grass.ahead walk end"),
  plowman: orders(
    "lower repeat until.grass.ahead walk end right right until.grass.ahead walk end left "
      + "left end"
  ),
  fields: acres(balks_plans),
}

const crooked_mile_plans: Str = embed "plans/crooked-mile.txt"

const crooked_mile = Farm {
  id: "crooked-mile",
  name: "The Crooked Mile",
  story: "One strip, and it wanders. By the time he sees a bend straight ahead, it’s too late "
    + "to turn.",
  hint: "A turn ends on the square ahead and to one side. If there’s stubble on that square, "
    + "it’s time to turn that way.",
  years: 2,
  marks: Marks { rent: 90, prize: 100, par: 8 },
  starter: orders("lower until.grass.ahead walk end"),
  plowman: orders(
    "lower until.grass.ahead if.stubble.ahead_right right end if.stubble.ahead_left left end "
      + "if.no.stubble.ahead_right if.no.stubble.ahead_left walk end end end"
  ),
  fields: acres(crooked_mile_plans),
}

const broad_acre_plans: Str = embed "plans/broad-acre.txt"

const broad_acre = Farm {
  id: "broad-acre",
  name: "Broad Acre",
  story: "There’s no grass between these strips, so a wide turn misses every second one.",
  hint: "Turn, back up, and turn again, and he’s on the very next strip. What he throws on "
    + "the way out, he throws back on the way home.",
  years: 4,
  marks: Marks { rent: 90, prize: 100, par: 11 },
  starter: orders(
    "lower repeat until.grass.ahead walk end right right until.grass.ahead walk end left "
      + "left end"
  ),
  plowman: orders(
    "lower repeat until.grass.ahead walk end right back right until.grass.ahead walk end "
      + "left back left end"
  ),
  fields: acres(broad_acre_plans),
}

const deep_side_plans: Str = embed "plans/deep-side.txt"

const deep_side = Farm {
  id: "deep-side",
  name: "The Deep Side",
  story: "With an odd number of strips, the last one has no partner to pay it back. Only the first "
    + "has soil to spare.",
  hint: "Plow every strip the same way, and each is paid by the one above. Lift the plow, and come "
    + "home over ground that isn’t plowed yet.",
  years: 5,
  marks: Marks { rent: 90, prize: 100, par: 12 },
  starter: orders(""),
  plowman: orders(
    "repeat lower until.grass.ahead walk end lift right right "
      + "until.no.stubble.ahead_right walk end right back lower right end"
  ),
  fields: acres(deep_side_plans),
}

const old_ridges_plans: Str = embed "plans/old-ridges.txt"

const old_ridges = Farm {
  id: "old-ridges",
  name: "Grandfather’s Ridges",
  story: "He plowed the same way for years, and left ridges with puddles between them. You "
    + "have three years to level them.",
  hint: "Throw each ridge into the hollow beside it, and let the two hollows swap their soil."
    + " Try the strips in the order 1, 3, 2, 4.",
  years: 3,
  marks: Marks { rent: 80, prize: 100, par: 12 },
  starter: orders(
    "lower repeat until.grass.ahead walk end right back right until.grass.ahead walk end "
      + "left back left end"
  ),
  plowman: orders(
    "lower repeat until.grass.ahead walk end right right until.grass.ahead walk end right"
      + " back right until.grass.ahead walk end right right until.grass.ahead walk end left "
      + "back left end"
  ),
  fields: acres(old_ridges_plans),
}

const gores_plans: Str = embed "plans/gores.txt"

const gores = Farm {
  id: "gores",
  name: "The Gores",
  story: "These strips are all of different lengths. Wherever one juts out past its neighbor, "
    + "its soil is never thrown back.",
  hint: "Look at the strip that he’s about to turn into, and not the one that he’s on. Keep "
    + "walking until that one has run out too.",
  years: 5,
  marks: Marks { rent: 75, prize: 88, par: 12 },
  starter: orders(""),
  plowman: orders(
    "lower repeat until.grass.ahead walk end right back right until.grass.ahead walk end "
      + "left back left end"
  ),
  fields: acres(gores_plans),
}

const long_lease_plans: Str = embed "plans/long-lease.txt"

const long_lease = Farm {
  id: "long-lease",
  name: "The Long Lease",
  story: "The crop runs right up to the far hedge, so he has to turn on it. Eight years will "
    + "find out every careless step.",
  hint: "At the far hedge, back up to make room for the turn. Some corners will be lost whatever "
    + "you do, so see that the damage stays there.",
  years: 8,
  marks: Marks { rent: 70, prize: 85, par: 12 },
  starter: orders(""),
  plowman: orders(
    "lower repeat until.hedge.ahead walk end back right back right "
      + "until.grass.ahead walk end left back left end"
  ),
  fields: acres(long_lease_plans),
}
