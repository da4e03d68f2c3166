import ../rock/angle

fn area(shape: [Polygon]) -> F64 { shape.sum(polygon => polygon.area()) }

test "a grain's heart is inside its outline, and on one of its cells" {
  slice = Slice.grow(each(1, 2, 3, 4))
  for id, figure in figures_of(slice) {
    expect polygon.contains(figure.outline, figure.heart)
    expect slice.rock.owners[grid.cell_under(figure.heart) else 0] == id
  }
}

test "just the striped minerals have twins, and even their smallest grains show them" {
  slice = Slice.grow(each(1, 2, 3, 4))
  for id, figure in figures_of(slice) {
    twins = figure.patches.filter(patch => patch.part.is_twin)
    stripes = slice.rock.grains[id].mineral.stripes
    expect twins.size == match stripes {
      :plain => 0
      :halves | :bands => 1
      :tartan => 2
    }

    for twin in twins { expect 0.04 < area(twin.shape) / area(figure.outline) < 0.96 }
  }
}

// Whether every edge of a shape that's inside its grain, and not on the outline, runs this way.
fn runs(shape: [Polygon], figure: Figure, direction: Point) -> Bool {
  shape.all(stripe => {
    every i, from in stripe.points {
      edge = Segment { from, to: stripe.after(i) }
      polygon.clearance(figure.outline, edge.at(0.5)) < 0.001
        or (edge.to - edge.from).dot(direction.sideways()).abs() < 0.001
    }
  })
}

test "stripes run along a grain, and a tartan's second set runs across it" {
  slice = Slice.grow(each(1, 2, 7))
  for id, figure in figures_of(slice) {
    along = Point.toward(angle.radians(slice.rock.grains[id].axis))
    for i, twin in figure.patches.filter(patch => patch.part.is_twin) {
      expect runs(twin.shape, figure, along) == (i == 0)
      expect runs(twin.shape, figure, along.sideways()) == (i == 1)
    }
  }
}

test "every grain has cleavage lines, which run along its axis and stay inside it" {
  slice = Slice.grow(each(1, 2))
  for id, figure in figures_of(slice) {
    across = Point.toward(angle.radians(slice.rock.grains[id].axis)).sideways()
    expect not figure.cleavage.is_empty()
    for line in figure.cleavage {
      expect (line.to - line.from).dot(across).abs() < 0.001
      expect polygon.contains(figure.outline, line.at(0.5))
    }
  }
}
