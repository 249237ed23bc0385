// Tests that names which look the same are one name, wherever a tradition compares them.
import json
import unicode
import ./observance { Name, Rank }
import ./samples { praying_for, problem_of, small_tradition }
import ./tradition { Problem, Tradition }

// What a reader sees, and two ways to type it.
table Glyph  | one: Str | other: Str {
  letter     | "i"      | "I"
  dotless    | "ı"      | "ı"
  plain      | "e"      | "E"
  accented   | "É"      | "e\u{34f}\u{301}"
  apostrophe | "'"      | "’"
  open_quote | "‘"      | "‘"
}

// What may come between two glyphs, or at either end of a name.
table Gap     | typed: Str          | is_seen: Bool {
  nothing     | ""                  | false
  zero_width  | "\u{200b}"          | false
  soft_hyphen | "\u{ad}\u{feff}"    | false
  filler      | "\u{3164}\u{e0100}" | false
  space       | " "                 | true
  no_break    | "\u{a0}"            | true
  run         | "\u{3000} \u{202f}" | true
  broken_run  | " \u{2060} "        | true
}

data Typing { gaps: [Gap; 3], are_other: [Bool; 2] }

fn Typing.of(self, glyphs: [Glyph; 2]) -> Text {
  typed = [0, 1].map(i => if @are_other[i] { glyphs[i].other } else { glyphs[i].one })
  [@gaps[0].typed, typed[0], @gaps[1].typed, typed[1], @gaps[2].typed].join("")
}

test "two names are one just when they look the same" (
  glyphs: [Glyph; 2],
  another: Glyph,
  typings: [Typing; 2],
) {
  other_glyphs = [glyphs[0], each(glyphs[1], another)]
  (one, other) = (typings[0].of(glyphs), typings[1].of(other_glyphs))
  are_one = glyphs == other_glyphs and typings[0].gaps[1].is_seen == typings[1].gaps[1].is_seen

  for date in ["October 18", "2027-10-18"] {
    expect problem_of(small_tradition([(one, "October 18", "feast"), (other, date, "feast")]))
      == if are_one { some(Problem.repeated_feast(other)) } else { none }
  }

  expect problem_of(praying_for([one, other]))
    == if are_one { some(Problem.repeated_intention(other)) } else { none }

  var tradition = small_tradition([("A", "June 1", other)])
  tradition.seasons[0].sundays = other
  tradition.ranks.push(Rank { name: one, on_collision: :omit })
  expect problem_of(tradition)
    == if are_one { none } else { some(Problem.unknown_rank("A", other)) }

  tradition.ranks.push(Rank { name: other, on_collision: :omit })
  expect problem_of(tradition) == if are_one { some(Problem.repeated_rank(other)) } else { none }
}

test "a name of any kind is refused if it looks blank or breaks its line" (gaps: [Gap; 3]) {
  name = each(gaps.map(gap => gap.typed).join(""), "a\u{2028}b", "a\u{2029}")
  tradition = praying_for(["Peace"], feasts: [("St Luke", "October 18", "feast")])
  written = json.encode(tradition).replace(each("Peace", "St Luke", "memorial", "Eastertide"), name)
  _ = Tradition.from_json(written) catch e {
    expect "{e}".contains("can't be blank or hold a control character")
    return
  }

  expect false
}

test "no invisible character makes a name" {
  for code in 0..=0x10_ffff {
    if Char.of(u32(code)) is some(c) and unicode.is_default_ignorable(c) {
      expect Name.of(" {c}") is none and Name.of("a{c}") is not none
    }
  }
}
