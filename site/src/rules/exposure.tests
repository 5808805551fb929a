import ./sketches { sketch }

fn counted(row: Str) -> Text {
  clinic = sketch([row]).clinics[0]
  List.filled_by(row.size, month => "{months_of_new_care(clinic, month)}").join(" ")
}

test counted {
  "00111"  => "0 0 1 2 3"
  "1n1011" => "1 2 3 0 1 2"
  "11u1nn" => "1 2 0 1 2 3"
  "nnnu"   => "1 2 3 0"
}

test "the effect grows in equal steps, up to the whole" {
  clinic = sketch(["0n111101"]).clinics[0]
  expect List.filled_by(8, month => fraction_of_effect(clinic, month, 4))
    == [0.0, 0.25, 0.5, 0.75, 1.0, 1.0, 0.0, 0.25]
}
