// The poster: the view down the microscope, above the mineral map and its key.
import browser
import ../rock/grid { side }
import ../rock/minerals { Mineral }
import ../rock/slice { Slice }
import ../study/census { Share }
import ../study/labels { Labels }
import ../study/notes { Notes }
import ../study/order { is_order_of }
import ./camera { Camera }
import ./eyepiece { rim_radius, view_radius }
import ./mineral_map
import ./palette { brass, cream, faded, soot }
import ./plate { Plate }
import ./sheet { circle, sans, serif, stroke }

// The poster is laid out at this size, which has the proportions of A-series paper.
pub const width = 1000
pub const height = 1414

const margin = 70.0
const map_top = 954.0
const map_size = 360.0

// How the key's lines are ordered. They're numbered unless it's by name.
table Listing | heading: Str {
  by_name     | "Minerals"
  guess       | "My guess at the order"
  growth      | "In order of growth"
}

pub type Poster {
  pub readonly title: Text,
  subtitle: Text,
  pub readonly credit: Text,
  shares: List<Share>,
  listing: Listing,
}

// `order` is the one that the person has saved, if any.
pub fn Poster.new(
  title: Str,
  credit: Str,
  slice: Slice,
  labels: Labels,
  notes: Notes,
  order: List<Mineral>?,
) -> Poster {
  require if order is some(guess) { is_order_of(guess, slice.suite) }
  claim result.title == title and result.credit == credit
  claim result.key_heading()
    == if order is none {
      "Minerals"
    } else if order == slice.suite.minerals {
      "In order of growth"
    } else {
      "My guess at the order"
    }

  claim if order is some(guess) { result.begins_with(guess) }
  claim every share in result.shares { census.shares(slice, labels, notes).has(share) }

  // Whatever she has saved, the poster never misleads a reader about the rock.
  claim if result.key_heading() == "In order of growth" { result.begins_with(slice.suite.minerals) }

  shares = census.shares(slice, labels, notes)
  Poster {
    title,
    subtitle: "{slice.texture.title}, slice no. {slice.number}, between crossed filters",
    credit,
    shares: if order is some(guess) { arranged(shares, guess) } else { shares },
    listing: if order is none {
      :by_name
    } else if order == slice.suite.minerals {
      :growth
    } else {
      :guess
    },
  }
}

spec fn Poster.begins_with(self, minerals: [Mineral]) -> Bool {
  @shares.size >= minerals.size and every i, mineral in minerals { @shares[i].label == mineral }
}

// The minerals' shares in this order, and then any that's unlabeled.
fn arranged(shares: [Share], order: [Mineral]) -> List<Share> {
  named = order.map(mineral => {
    shares.first_where(share => share.label == mineral) else panic("every mineral has a share")
  })

  named + shares.filter(share => share.label is none)
}

pub fn Poster.key_heading(self) -> Str { @listing.heading }

// One line of the key. `measurement` gives any angle that she measured.
pub data KeyLine {
  ink: Literal,
  symbol: Text,
  name: Text,
  details: Text,
  percent: Text,
  measurement: Text,
}

pub fn Poster.key_lines(self) -> List<KeyLine> {
  // Each line is about one mineral, or else about the unlabeled grains.
  claim result.size == @shares.size
  claim every i, share in @shares {
    result[i].symbol == (share.label?.symbol else "")
      and result[i].name.ends_with(share.title())
      and result[i].details == details(share)
      and result[i].percent == share.percent()
      and result[i].measurement == share.measurement()
  }

  List.filled_by(@shares.size, i => {
    share = @shares[i]
    number = if @listing != :by_name and share.label is not none { "{i + 1}. " } else { "" }
    KeyLine {
      ink: share.label?.ink else palette.unlabeled_ink,
      symbol: share.label?.symbol else "",
      name: "{number}{share.title()}",
      details: details(share),
      percent: share.percent(),
      measurement: share.measurement(),
    }
  })
}

fn details(share: Share) -> Text {
  grains = share.grains.with_noun("grain", "grains")
  if share.label is some(mineral) { "{mineral.description()} · {grains}" } else { grains }
}

pub fn Poster.paint(
  self,
  pen: CanvasRenderingContext2D,
  plate: Plate,
  camera: Camera,
  labels: Labels,
) {
  // A test can't read the letters, so these say which words go at which height.
  claim write(text: @title, y: 118.0) called and write(text: @subtitle, y: 158.0) called
  claim write(text: @credit, y: 1356.0) called

  paint_ground(pen)
  pen.text_align = :center
  write(pen, @title, 500.0, 118.0, "58px {serif}", cream)
  write(pen, @subtitle, 500.0, 158.0, "italic 20px {serif}", brass)
  write(pen, @credit, 500.0, 1356.0, "italic 16px {serif}", faded)
  write(pen, "In plain light", 866.0, 916.0, "italic 14px {serif}", faded)
  paint_views(pen, plate, camera)

  pen.save()
  pen.translate(margin, map_top)
  pen.scale(map_size / F64(side), map_size / F64(side))
  mineral_map.paint(pen, plate, labels, 10.5)
  pen.restore()
  @paint_key(pen)
}

fn paint_ground(pen: CanvasRenderingContext2D) {
  glow = pen.create_radial_gradient(500, 550, 300, 500, 550, 760)
  glow.add_color_stop(0, "#262119")
  glow.add_color_stop(1, "#0f0e0c")
  pen.fill_style = glow
  pen.fill_rect(0, 0, width, height)
  stroke(pen, Path2D("M 28 28 H {width - 28} V {height - 28} H 28 Z"), 1.0, palette.poster_frame)
}

// The same view twice: large between crossed filters, and small in plain light.
fn paint_views(pen: CanvasRenderingContext2D, plate: Plate, camera: Camera) {
  pen.save()
  pen.translate(500, 554)
  paint_disc(pen, plate, camera, 1.0)
  eyepiece.paint_rim(pen, camera.stage)
  pen.restore()

  pen.save()
  pen.translate(866, 830)
  pen.scale(0.2, 0.2)
  paint_disc(pen, plate, camera, 0.0)
  stroke(pen, circle(view_radius), 7.0, brass)
  pen.restore()
}

fn paint_disc(pen: CanvasRenderingContext2D, plate: Plate, camera: Camera, filter_cover: F64) {
  pen.save()
  pen.clip(circle(view_radius))
  eyepiece.paint_rock(pen, plate, camera, filter_cover)
  pen.restore()
}

// The height of the middle of one of the key's lines.
fn Poster.level(self, line: Int) -> F64 {
  map_top + 26.0 + (map_size - 26.0) / F64(@shares.size) * (F64(line) + 0.55)
}

fn Poster.paint_key(self, pen: CanvasRenderingContext2D) {
  claim write(text: @key_heading()) called

  // A line's symbol, name, details, share and angle are all at one level.
  claim every i, line in @key_lines() {
    write(text: line.symbol, y: @level(i) + 5.0) called
      and write(text: line.name, y: @level(i) - 1.0) called
      and write(text: line.details, y: @level(i) + 16.0) called
      and write(text: line.percent, y: @level(i) + 4.0) called
      and write(text: line.measurement, y: @level(i) - 2.0) called
  }

  claim write.calls.size == 1 + 5 * @shares.size

  (left, right) = (margin + map_size + 44.0, F64(width) - margin)
  pen.text_align = :left
  write(pen, @key_heading(), left, map_top + 15.0, "italic 20px {serif}", brass)

  for i, line in @key_lines() {
    y = @level(i)
    pen.fill_style = line.ink
    pen.fill_rect(left, y - 17.0, 40, 34)
    pen.text_align = :center
    write(pen, line.symbol, left + 20.0, y + 5.0, "600 14px {sans}", soot)
    pen.text_align = :left
    write(pen, line.name, left + 56.0, y - 1.0, "21px {serif}", cream)
    write(pen, line.details, left + 56.0, y + 16.0, "12px {sans}", faded)
    pen.text_align = :right
    write(pen, line.percent, right, y + 4.0, "21px {serif}", cream)
    write(pen, line.measurement, right - 80.0, y - 2.0, "italic 13px {serif}", brass)
  }
}

// Words that are too long for the poster are squeezed to fit.
fn write(pen: CanvasRenderingContext2D, text: Str, x: F64, y: F64, font: Str, color: Str) {
  pen.font = font
  pen.fill_style = color
  pen.fill_text(text, x, y, max_width: F64(width) - 2.0 * margin)
}
