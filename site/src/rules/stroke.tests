import ./sketches { marks_of, sketch }

fn painted(rows: [Str], brush: Brush, from: (Size, Size), to: (Size, Size)) -> List<Text> {
  stroke = Stroke {
    brush,
    from: Cell { line: from.0, column: from.1 },
    to: Cell { line: to.0, column: to.1 },
  }

  marks_of(stroke.applied_to(sketch(rows)))
}

const blank: List<Str> = ["uuuuu", "uuuuu", "uuuuu", "uuuuu"]

test "a block is filled, whichever corner the stroke starts from" {
  for (from, to) in [((1, 1), (2, 3)), ((2, 3), (1, 1)), ((2, 1), (1, 3))] {
    expect painted(blank, :new, from, to) == ["uuuuu", "u111u", "u111u", "uuuuu"]
  }
}

test "a diagonal rollout is a stepped wedge, drawn from either end" {
  expect painted(blank, :rollout, (0, 1), (3, 4)) == ["01111", "00111", "00011", "00001"]
  expect painted(blank, :rollout, (3, 4), (0, 1)) == ["01111", "00111", "00011", "00001"]
}

test "a steep rollout switches several clinics at once" {
  expect painted(blank, :rollout, (0, 2), (3, 3)) == ["00111", "00111", "00011", "00011"]
}

test "a rollout along one row follows the pointer, and leaves the other rows alone" {
  expect painted(blank, :rollout, (1, 0), (1, 3)) == ["uuuuu", "00011", "uuuuu", "uuuuu"]
}

test "the Unmeasured brush leaves the care as it was, and the others make a cell measured" {
  expect painted(["01un1"], :unmeasured, (0, 0), (0, 3)) == ["unun1"]
  expect painted(["01unn"], :usual, (0, 0), (0, 3)) == ["0000n"]
  expect painted(["01unn"], :new, (0, 0), (0, 3)) == ["1111n"]
  expect painted(["01unn"], :rollout, (0, 0), (0, 3)) == ["00011"]
}
