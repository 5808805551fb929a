import ./sketches { marks_of }
import ./studies { AnyStudy, Study }

test "a plan comes back from its code" (study: Study, assumed: Assumptions, name: Text) {
  var design = Design.of(study.clinics()) else panic("a study is a grid")
  design.rename(0, name)
  made = Plan { design, assumed }
  expect from_code(made.code()) == made
}

test "a plan of any size comes back from its code" (study: AnyStudy, assumed: Assumptions) {
  made = Plan { design: study.design(), assumed }
  expect from_code(made.code()) == made
}

fn is_accepted(clinic_count: Size, month_count: Size, size: Int) -> Bool {
  months = "0".repeat(month_count)
  fields = "\"name\":\"A\",\"size\":{size},\"months\":\"{months}\""
  rows = List.filled_by(clinic_count, id => "\{\"id\":{id},{fields}}")
  text = `{"design":[` + rows.join(",") + `],"assumed":` + json.encode(Assumptions {}) + "}"
  from_code(codec.base64_url(text)) is not none
}

// A link can hold anything, and `is_separable` would miss a comparison in a 37th month.
test is_accepted {
  40, 36, 10_000 => true
  41, 36, 10_000 => false
  40, 37, 10_000 => false
  40, 36, 10_001 => false
}

test "a code that breaks a rule is refused" {
  text = json.encode(example())
  expect from_code(codec.base64_url(text)) is not none
  for (good, bad) in [
    (`"011111111111"`, `"01111111111"`),
    (`"011111111111"`, `"01111111111x"`),
    (`"id":2,`, `"id":1,`),
    (`"size":35`, `"size":0`),
    (`"icc":0.05`, `"icc":1`),
    (`"build_up":1`, `"build_up":0`),
    (`"build_up":1`, `"build_up":13`),
    (`"build_up":1`, `"build_up":2.5`),
    (`"distribution":"normal"`, `"distribution":"z"`),
  ] {
    expect from_code(codec.base64_url(text.replace(good, bad))) is none
  }

  expect from_code(example().code()[..200]) is none
}

fn read_marks(months: Str) -> Text? {
  text = json.fill(`{"design":[{"id":1,"name":"A","size":5,"months":?}],"assumed":{}}`, months)
  from_code(codec.base64_url(text)).map(found => marks_of(found.design).join(""))
}

// A dot is an unmeasured cell from before those had a care.
test read_marks {
  "..0.1..0." => "uu0u1nn0u"
  "1u0n"      => "1u0n"
  "1x"        => none
}
