import ../for_tests/fingerprint
import ../for_tests/striping
import ../rock/angle
import ../rock/minerals { Mineral }

fn area(shape: [Polygon]) -> F64 { shape.sum(polygon => polygon.area()) }

test "a grain's heart is inside its outline, and on one of its cells" {
  slice = Slice.grow(each(1, 2, 3, 4))
  for id, figure in figures_of(slice) {
    expect polygon.contains(figure.outline, figure.heart)
    expect slice.rock.owners[grid.cell_under(figure.heart) else 0] == id
  }
}

test "just the striped minerals have twins, and even their smallest grains show them" {
  slice = Slice.grow(each(1, 2, 3, 4))
  for id, figure in figures_of(slice) {
    twins = figure.patches.filter(patch => patch.part.is_twin)
    expect twins.size == match slice.rock.grains[id].mineral.stripes {
      :plain => 0
      :halves | :bands => 1
      :tartan => 2
    }

    for twin in twins { expect 0.04 < area(twin.shape) / area(figure.outline) < 0.96 }
  }
}

// Whether every edge of a shape that's inside its grain, and not on the outline, runs this way.
fn runs(shape: [Polygon], figure: Figure, direction: Point) -> Bool {
  shape.all(stripe => {
    every i, from in stripe.points {
      edge = Segment { from, to: stripe.after(i) }
      polygon.clearance(figure.outline, edge.at(0.5)) < 0.001
        or (edge.to - edge.from).dot(direction.sideways()).abs() < 0.001
    }
  })
}

test "stripes run along a grain, and a tartan's second set runs across it" {
  slice = Slice.grow(each(1, 2, 7))
  for id, figure in figures_of(slice) {
    along = Point.toward(angle.radians(slice.rock.grains[id].axis))
    for i, twin in figure.patches.filter(patch => patch.part.is_twin) {
      expect runs(twin.shape, figure, along) == (i == 0)
      expect runs(twin.shape, figure, along.sideways()) == (i == 1)
    }
  }
}

test "every grain has cleavage lines, which run along its axis and stay inside it" {
  slice = Slice.grow(each(1, 2))
  for id, figure in figures_of(slice) {
    across = Point.toward(angle.radians(slice.rock.grains[id].axis)).sideways()
    expect not figure.cleavage.is_empty()
    for line in figure.cleavage {
      expect (line.to - line.from).dot(across).abs() < 0.001
      expect polygon.contains(figure.outline, line.at(0.5))
    }
  }
}

// The first three have slivers with fine stripes, and 2753 has the thinnest of all.
test "every grain shows the stripes that it's judged by" {
  slice = Slice.grow(each(19, 663, 2669, 2753, 2, 7, 26))
  for id, figure in figures_of(slice) {
    expect (id, striping.is_true_to(figure, slice.rock.grains[id])) == (id, true)
  }
}

// The smallest grain has 30 cells.
test "so does a small grain of any mineral, however thin it is and however it lies" (
  mineral: Mineral,
  thickness: u8,
  slant: u8,
  seed: u16,
) {
  var rng = random.new(seed)
  grain = Grain(mineral, 0, edit rng)
  along = Point.toward(angle.radians(grain.axis + 100 * Int(slant)))
  width = 3.0 + F64(thickness % 64) / 8.0
  (side, end) = (along * max(30.0 / width, width), along.sideways() * width)
  outline: List<Polygon> = [Polygon { points: [Point {}, side, side + end, end] }]
  expect striping.is_true_to(figure_of(grain, outline, edit rng), grain)
}

fn fingerprint_of(figures: [Figure]) -> Text {
  var facts = ""
  for figure in figures {
    corners = figure.patches.flat_map(patch => patch.shape).flat_map(polygon => polygon.points)
    for point in corners + figure.cleavage.flat_map(line => [line.from, line.to]) {
      facts.add("{(point.x * 997.0).round()} {(point.y * 997.0).round()} ")
    }

    for patch in figure.patches { facts.add("{patch.part.shading} ") }
  }

  fingerprint.of_bytes(facts)
}

// Slice 2669 has a sliver.
test "each grain is drawn as it was published" {
  expect fingerprint_of(figures_of(Slice.grow(26))) == "b287c26e9a53bc7d"
  expect fingerprint_of(figures_of(Slice.grow(2669))) == "5b0a073814476aab"
}
