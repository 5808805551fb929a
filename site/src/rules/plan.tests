import ./textbook { Study }

test "a plan comes back from its code" (study: Study, assumed: Assumptions, name: Text) {
  var design = Design.of(study.clinics()) else panic("a study is a grid")
  design.rename(0, name)
  made = Plan { design, assumed }
  expect from_code(made.code()) == made
}

test "a code that breaks a rule is refused" {
  text = json.encode(example())
  expect from_code(codec.base64_url(text)) is not none
  for (good, bad) in [
    (`"011111111111"`, `"01111111111"`),
    (`"011111111111"`, `"01111111111x"`),
    (`"id":2,`, `"id":1,`),
    (`"size":35`, `"size":0`),
    (`"icc":0.05`, `"icc":1`),
  ] {
    expect from_code(codec.base64_url(text.replace(good, bad))) is none
  }

  expect from_code(example().code()[..200]) is none
}
