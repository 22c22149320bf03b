import ./samples { glass, solid }

fn stack(lower: Color, upper: Color) -> Text {
  svg([
    Cube { cell: Point(0, 0, 1), color: upper, owner: 0 },
    Cube { cell: origin, color: lower, owner: 0 },
  ])
}

test "a covered face only shows if it's a solid one behind glass" {
  expect stack(solid(9, 9, 9), solid(9, 9, 9)).count("<polygon") == 5
  expect stack(glass(9, 9, 9), glass(9, 9, 9)).count("<polygon") == 5
  expect stack(glass(9, 9, 9), solid(9, 9, 9)).count("<polygon") == 5
  expect stack(solid(9, 9, 9), glass(9, 9, 9)).count("<polygon") == 6
}

test "the nearer cube is painted last" {
  picture = stack(solid(255, 0, 0), glass(0, 0, 255))
  expect picture.cut_text(`points="0,-16 14,-8 0,0 -14,-8" fill="#ff0000"`) is (_, some(rest))
    and rest.contains(`points="0,-32 14,-24 0,-16 -14,-24" fill="#0000ff"`)
}

expect svg([]).contains(`viewBox="-40 -40 80 80"`)
