import ./minerals { Mineral }

fn dimmed(color: Rgb) -> Rgb {
  var pixel = [u8(color.red), u8(color.green), u8(color.blue), 255]
  dim(edit pixel)
  Rgb { red: pixel[0], green: pixel[1], blue: pixel[2] }
}

test "gold and glass fall to about half, while dark colors and opacities stay" {
  var pixels: List<u8> = [248, 214, 128, 255, 241, 238, 230, 255, 6, 6, 8, 255, 40, 20, 70, 9]
  dim(edit pixels)
  expect pixels == [132, 114, 68, 255, 130, 128, 124, 255, 6, 6, 8, 255, 40, 20, 70, 9]
}

test "a dimmed grain darkens at every few degrees, and by no larger steps than at full" {
  grain = Grain { mineral: Mineral.all[each(0..21)], nucleus: 0, axis: 0 }
  full = List.filled_by(46, away => {
    optics.light(grain, Part {}, :crossed, angle.wrap(away * degree - grain.lean()))
  })

  levels = full.map(color => dimmed(color).brightness())
  for away in 1..=45 {
    step = full[away].brightness() - full[away - 1].brightness()
    expect 0 <= levels[away] - levels[away - 1] <= step
  }

  for away in 4..=40 { expect levels[away] > levels[away - 4] }
}

// At half its level, violet would be black at 5 degrees.
test "a dimmed violet grain is black only as near its angle as at full" {
  grain = Grain { mineral: :vesperine, nucleus: 0, axis: 0 }
  black = List.filled_by(90, degrees => degrees).filter(degrees => {
    dimmed(optics.light(grain, Part {}, :crossed, degrees * degree)).brightness() <= 20
  })

  expect black == [75, 76, 77]
}
