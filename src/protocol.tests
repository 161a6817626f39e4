// Tries every field of every request at its limits. The limits are written out from SPEC.md, and
// aren't taken from values.stet.

const trillion = 1_000_000_000_000

// Each has a `?` in place of one integer, and then that integer's range.
const integer_fields: List<(Text, Int, Int)> = [
  ("PLAN v ? 0 0 1 - -", 0, trillion),
  ("PLAN v 0 ? 0 1 - -", 0, trillion),
  ("PLAN v 0 0 ? 1 - -", 0, trillion),
  ("PLAN v 0 0 0 ? - -", 1, 101),
  ("PLAN v 0 0 0 1 A:?:0:0:1 -", 1, 100_000),
  ("PLAN v 0 0 0 1 A:1:?:0:1 -", -50, 50),
  ("PLAN v 0 0 0 1 A:1:0:?:1 -", -15, 15),
  ("PLAN v 0 0 0 1 A:1:0:0:? -", 1, 30),
  ("PLAN v 0 0 0 1 - L:A:?:0:0:1", 1, 100_000),
  ("PLAN v 0 0 0 1 - L:A:1:?:0:1", -50, 50),
  ("PLAN v 0 0 0 1 - L:A:1:0:?:1", -15, 15),
  ("PLAN v 0 0 0 1 - L:A:1:0:0:?", 1, 30),
  ("PLAN v 0 0 0 1 - S:A:?:0:1", -50, 50),
  ("PLAN v 0 0 0 1 - S:A:0:?:1", -15, 15),
  ("PLAN v 0 0 0 1 - S:A:0:0:?", 1, 30),
  ("NEXT v q ? 50", -50, 50),
  ("NEXT v q -50 ?", -50, 50),
  ("DONE ? 1", 1, trillion),
  ("DONE 1 ?", 1, trillion),
  ("ABORT ?", 1, trillion),
  ("TRACE v ? 1", 1, trillion),
  ("TRACE v 1 ?", 1, 1_000),
  ("AMEND v ? - -", 0, 25_000),
  ("AMEND v 0 ? -", 1, 25_000),
  ("AMEND v 0 - L:A:?:0:0:1", 1, 100_000),
  ("LIMITS v ? 0 0 1", 0, trillion),
  ("LIMITS v 0 ? 0 1", 0, trillion),
  ("LIMITS v 0 0 ? 1", 0, trillion),
  ("LIMITS v 0 0 0 ?", 1, 101),
]

const name_fields: List<Text> = [
  "PLAN ? 0 0 0 1 - -",
  "PLAN v 0 0 0 1 ?:1:0:0:1 -",
  "PLAN v 0 0 0 1 - D:?",
  "PLAN v 0 0 0 1 - L:?:1:0:0:1",
  "PLAN v 0 0 0 1 - S:?:0:0:1",
  "NEXT ? q 0 0",
  "NEXT v ? 0 0",
  "TRACE ? 1 1",
  "STATUS ?",
  "SHOW ?",
  "AMEND ? 0 - -",
  "AMEND v 0 - D:?",
  "LIMITS ? 0 0 0 1",
  "DROP ?",
]

fn fill(template: Str, field: [u8]) -> List<u8> { template.bytes.replace("?", field) }

test "every integer takes both ends of its range, and nothing past them" {
  (template, low, high) = integer_fields[each(0..integer_fields.size)]
  for good in [low, high] { expect parse(fill(template, "{good}")) succeeds }
  for bad in [low - 1, high + 1] { expect parse(fill(template, "{bad}")) fails :malformed }
}

test "every integer has just one form" {
  (template, _, _) = integer_fields[each(0..integer_fields.size)]

  // The last is 1 more than 2^64.
  for bad in [
    "", "-", "+1", "01", "-01", "00", "-0", "--1", "1x", "1.0", "1_0", "\t1", "1\r",
    "18446744073709551617",
  ] {
    if bad == "-" and template == "AMEND v 0 ? -" {
      expect parse(fill(template, bad)) succeeds  // It's the empty list.
    } else {
      expect parse(fill(template, bad)) fails :malformed
    }
  }
}

test "every name has 1 to 16 characters" {
  template = name_fields[each(0..name_fields.size)]
  for size in [1, 16] { expect parse(fill(template, "x".repeat(size))) succeeds }
  for size in [0, 17] {
    expect parse(fill(template, "x".repeat(size))) fails :malformed
  }
}

test "every name takes letters, digits and hyphens, and no other byte" {
  allowed = "abcdefghijklmnopqrstuvwxyzABCDEFGHIJKLMNOPQRSTUVWXYZ0123456789-"
  template = name_fields[each(0..name_fields.size)]
  for code in 0..256 {
    line = fill(template, ['x', u8(code), 'x'])
    if allowed.bytes.has(u8(code)) {
      expect parse(line) succeeds
    } else {
      expect parse(line) fails :malformed
    }
  }
}
