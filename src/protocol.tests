// The limits here are written out from SPEC.md, and aren't taken from values.stet.

// Returns the reply that refuses a line, or none if the line is well formed.
fn refusal_of(line: [u8]) -> Text? {
  _ = parse(line) catch refusal { return refusal.reply() }
  none
}

// ## Lines

test "a line's form is checked in the spec's order" {
  (line, reply) = each(
    ("", "ERR UNKNOWN_COMMAND"),
    ("plan v 0 0 0 1 - -", "ERR UNKNOWN_COMMAND"),
    (" PLAN v 0 0 0 1 - -", "ERR UNKNOWN_COMMAND"),
    ("PLAN", "ERR MISSING"),
    ("PLAN é 0 0 0 1 -", "ERR MISSING"),
    ("PLAN v 0 0 0 1 - - ", "ERR MALFORMED"),
    ("PLAN v 0 0 0 1  -", "ERR MALFORMED"),
    ("PLAN é 0 0 0 1 - -", "ERR MALFORMED"),
  )
  expect refusal_of(line) == reply
}

test "a line that isn't UTF-8 is checked in the same order" {
  expect refusal_of(concat(["PLAN", [0xff], " v"])) == "ERR UNKNOWN_COMMAND"
  expect refusal_of(concat(["PLAN ", [0xff]])) == "ERR MISSING"
  expect refusal_of(concat(["PLAN ", [0xff], " 0 0 0 1 - -"])) == "ERR MALFORMED"
}

test "each command has its number of fields" {
  line = each(
    "NEXT v q 0 0",
    "DONE 1 1",
    "ABORT 1",
    "TRACE v 1 1",
    "STATUS v",
    "SHOW v",
    "AMEND v 0 - -",
    "LIMITS v 0 0 0 1",
    "DROP v",
  )
  (shorter, _) = line.cut_last(' ')
  expect refusal_of(shorter) == "ERR MISSING"
  expect refusal_of("{shorter} ") == "ERR MALFORMED"
  expect refusal_of("{line} 1") == "ERR MALFORMED"
}

// ## Every field of every request, at its limits

const trillion = 1_000_000_000_000

// Each has a `?` in place of one integer, and then that integer's range.
const integer_fields: List<(Text, Int, Int)> = [
  ("PLAN v ? 0 0 1 - -", 0, trillion),
  ("PLAN v 0 ? 0 1 - -", 0, trillion),
  ("PLAN v 0 0 ? 1 - -", 0, trillion),
  ("PLAN v 0 0 0 ? - -", 1, 101),
  ("PLAN v 0 0 0 1 A:?:0:0:1 -", 1, 100_000),
  ("PLAN v 0 0 0 1 A:1:?:0:1 -", -50, 50),
  ("PLAN v 0 0 0 1 A:1:0:?:1 -", -15, 15),
  ("PLAN v 0 0 0 1 A:1:0:0:? -", 1, 30),
  ("PLAN v 0 0 0 1 - L:A:?:0:0:1", 1, 100_000),
  ("PLAN v 0 0 0 1 - L:A:1:?:0:1", -50, 50),
  ("PLAN v 0 0 0 1 - L:A:1:0:?:1", -15, 15),
  ("PLAN v 0 0 0 1 - L:A:1:0:0:?", 1, 30),
  ("PLAN v 0 0 0 1 - S:A:?:0:1", -50, 50),
  ("PLAN v 0 0 0 1 - S:A:0:?:1", -15, 15),
  ("PLAN v 0 0 0 1 - S:A:0:0:?", 1, 30),
  ("NEXT v q ? 50", -50, 50),
  ("NEXT v q -50 ?", -50, 50),
  ("DONE ? 1", 1, trillion),
  ("DONE 1 ?", 1, trillion),
  ("ABORT ?", 1, trillion),
  ("TRACE v ? 1", 1, trillion),
  ("TRACE v 1 ?", 1, 1_000),
  ("AMEND v ? - -", 0, 25_000),
  ("AMEND v 0 ? -", 1, 25_000),
  ("AMEND v 0 - L:A:?:0:0:1", 1, 100_000),
  ("LIMITS v ? 0 0 1", 0, trillion),
  ("LIMITS v 0 ? 0 1", 0, trillion),
  ("LIMITS v 0 0 ? 1", 0, trillion),
  ("LIMITS v 0 0 0 ?", 1, 101),
]

const name_fields: List<Text> = [
  "PLAN ? 0 0 0 1 - -",
  "PLAN v 0 0 0 1 ?:1:0:0:1 -",
  "PLAN v 0 0 0 1 - D:?",
  "PLAN v 0 0 0 1 - L:?:1:0:0:1",
  "PLAN v 0 0 0 1 - S:?:0:0:1",
  "NEXT ? q 0 0",
  "NEXT v ? 0 0",
  "TRACE ? 1 1",
  "STATUS ?",
  "SHOW ?",
  "AMEND ? 0 - -",
  "AMEND v 0 - D:?",
  "LIMITS ? 0 0 0 1",
  "DROP ?",
]

fn fill(template: Str, field: [u8]) -> List<u8> { template.bytes.replace("?", field) }

test "every integer takes both ends of its range, and nothing past them" {
  (template, low, high) = integer_fields[each(0..integer_fields.size)]
  for good in [low, high] { expect parse(fill(template, "{good}")) succeeds }
  for bad in [low - 1, high + 1] { expect parse(fill(template, "{bad}")) fails :malformed }
}

test "every integer has just one form" {
  (template, _, _) = integer_fields[each(0..integer_fields.size)]

  // The last two are past 2^64, the first of them by 1.
  for bad in [
    "", "-", "+1", "01", "-01", "00", "-0", "--1", "1x", "1.0", "1_0", "\t1", "1\r",
    "18446744073709551617", "99999999999999999999",
  ] {
    if bad == "-" and template == "AMEND v 0 ? -" {
      expect parse(fill(template, bad)) succeeds  // It's the empty list.
    } else {
      expect parse(fill(template, bad)) fails :malformed
    }
  }
}

test "every name has 1 to 16 characters" {
  template = name_fields[each(0..name_fields.size)]
  for size in [1, 16] { expect parse(fill(template, "x".repeat(size))) succeeds }
  for size in [0, 17] {
    expect parse(fill(template, "x".repeat(size))) fails :malformed
  }
}

test "every name takes letters, digits and hyphens, and no other byte" {
  allowed = "abcdefghijklmnopqrstuvwxyzABCDEFGHIJKLMNOPQRSTUVWXYZ0123456789-"
  template = name_fields[each(0..name_fields.size)]
  for code in 0..256 {
    line = fill(template, ['x', u8(code), 'x'])
    if allowed.bytes.has(u8(code)) {
      expect parse(line) succeeds
    } else {
      expect parse(line) fails :malformed
    }
  }
}

// ## Lists

test "a stow entry has five parts" {
  entry = each("A:1:0:0", "A:1:0:0:1:1", "A:1:0:0:1,", "-,-")
  expect refusal_of("PLAN v 99 99 99 1 {entry} -") == "ERR MALFORMED"
}

test "a move entry has the parts that its letter calls for" {
  entry = each("D", "D:", "D:A:1", "d:A", "X:A", "L:B:1:0:1", "S:A:1:1:0:1", "D:A,,D:A")
  expect refusal_of("PLAN v 99 99 99 1 A:1:0:0:1 {entry}") == "ERR MALFORMED"
}

test "the numbers to cancel rise strictly" {
  cancel = each("2,1", "1,1", "1,3,2", "1,", ",1", "1,,2", "1:2", "-,1", "1,25001")
  expect refusal_of("AMEND v 4 {cancel} -") == "ERR MALFORMED"
}

fn longest_list(entry: Str) -> Text { entry + ",{entry}".repeat(24_999) }

test "a plan's list holds 25,000 entries, and a malformed one comes before too many" {
  (stow, moves) = (longest_list("A:1:0:0:1"), longest_list("D:A"))
  expect refusal_of("PLAN v 0 0 0 1 {stow} {moves}") is none
  expect refusal_of("PLAN v 0 0 0 1 {stow},A:1:0:0:1 -") == "ERR TOO_MANY"
  expect refusal_of("PLAN v 0 0 0 1 - {moves},D:A") == "ERR TOO_MANY"
  expect refusal_of("PLAN v 0 0 0 1 - {moves},D:A,D") == "ERR MALFORMED"
  expect refusal_of("PLAN v 0 0 0 1 {stow},A:1:0:0:1 D") == "ERR MALFORMED"
}

test "an amendment may take last to 25,000, and a malformed list comes before too many" {
  (all, moves) = (List.filled_by(25_000, i => "{i + 1}").join(","), longest_list("D:A"))
  expect refusal_of("AMEND v 25000 {all} -") is none
  expect refusal_of("AMEND v 25000 {all},25000 -") == "ERR MALFORMED"
  expect refusal_of("AMEND v 24999 - D:A") is none
  expect refusal_of("AMEND v 25000 1 D:A") == "ERR TOO_MANY"
  expect refusal_of("AMEND v 25000 2,1 D:A") == "ERR MALFORMED"
  expect refusal_of("AMEND v 25000 - D:A,D") == "ERR MALFORMED"
  expect refusal_of("AMEND v 0 - {moves}") is none
  expect refusal_of("AMEND v 1 - {moves}") == "ERR TOO_MANY"
  expect refusal_of("AMEND v 0 - {moves},D:A") == "ERR TOO_MANY"
  expect refusal_of("AMEND v 0 - {moves},D:A,D") == "ERR MALFORMED"
}
