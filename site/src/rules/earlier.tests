import ./assumptions { Assumptions, Percent }
import ./studies { AnyStudy }

// Plan 0 is the example, and the others differ from it in their new rate.
type Number = Int where 0 <= it <= 7

fn numbered(number: Number) -> Plan {
  Plan { ..example(), assumed: Assumptions { new_rate: Percent(39.0 + F64(number)) } }
}

fn after_keeping(numbers: [Number]) -> Earlier {
  var earlier = Earlier()
  for number in numbers { earlier.keep(numbered(number)) }
  earlier
}

fn numbers_in(earlier: Earlier) -> List<Int> {
  earlier.plans.map(kept => (kept.assumed.new_rate - 39.0).to_int_clamped())
}

expect numbers_in(after_keeping([0])) == []
expect numbers_in(after_keeping([1, 2, 0, 1])) == [1, 2]
expect numbers_in(after_keeping([1, 2, 3, 4, 5, 6])) == [6, 5, 4, 3, 2]
expect numbers_in(after_keeping([1, 2, 3, 4, 5, 1, 1, 6])) == [6, 1, 5, 4, 3]

test is_lost {
  numbered(1), numbered(2) => true
  numbered(1), example()   => true
  numbered(1), numbered(1) => false
  example(), numbered(1)   => false
}

test "the list is the last five different plans that were replaced" (numbers: List<Number>) {
  var wanted = List<Int>()
  for number in reverse numbers {
    if number != 0 and not wanted.has(number) and wanted.size < 5 { wanted.push(number) }
  }

  earlier = after_keeping(numbers)
  expect numbers_in(earlier) == wanted
  expect from_text(earlier.text()) == earlier
}

test "a plan comes back whole from the text" (study: AnyStudy, assumed: Assumptions, name: Text) {
  var design = study.design()
  design.rename(1, "{name}\r\n\u{2028}Łódź")
  var earlier = after_keeping([1])
  earlier.keep(Plan { design, assumed })
  expect from_text(earlier.text()).plans == [Plan { design, assumed }, numbered(1)]
}

test "a plan that can't be read is left out, and the others keep their order" {
  var lines = after_keeping([1, 2, 3]).text().lines().map(line => "{line}")
  at = each(0..3)
  lines[at] = each(
    "",
    "null",
    `{"design":[]}`,
    "{lines[at].first_bytes(200)}",
    lines[at].replace(`"size":35`, `"size":0`),
  )
  expect numbers_in(from_text(lines.join("\n"))) == [3, 2, 1].filter(number => number != 3 - at)
}
