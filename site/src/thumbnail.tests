// Reads a downloaded JPEG at an eighth of its size. Each block of 8 by 8 pixels begins with its
// average, so this keeps that and skips the rest. It knows only the baseline form that a canvas
// writes.
import test_tabs { TestColor }

// One of the picture's three channels, which has this many blocks each way in every tile.
data Channel { blocks: Int, step: Int, levels: List<F64> = [], last: Int = 0 }

pub type Thumbnail { pub readonly width: Int, pub readonly height: Int, channels: List<Channel> }

// A Huffman table: how many codes there are of each length, and then their symbols.
data Codes { counts: List<u8>, symbols: List<u8> }

type Bits { bytes: [u8], next: Int = 0, byte: u8 = 0, left: Int = 0 }

fn Bits.bit(edit self) -> Int {
  if @left == 0 {
    @byte = @bytes[@next]
    @next += if @byte == 0xff { 2 } else { 1 }
    @left = 8
  }

  @left -= 1
  Int(@byte >> @left) & 1
}

fn Bits.symbol(edit self, codes: Codes) -> Int {
  var code = 0, skipped = 0
  for count in codes.counts {
    code = 2 * code + @bit()
    if code < count { return codes.symbols[skipped + code] }
    code -= count
    skipped += count
  }

  panic("no such code")
}

fn Bits.number(edit self, length: Int) -> Int {
  var value = 0
  for _ in 0..length { value = 2 * value + @bit() }
  if 2 * value < 1 << length { value + 1 - (1 << length) } else { value }
}

fn Bits.skip_detail(edit self, codes: Codes) {
  var done = 1
  while done < 64 {
    symbol = @symbol(codes)
    if symbol == 0 { return }
    _ = @number(symbol % 16)
    done += symbol / 16 + 1
  }
}

fn be16(bytes: [u8], at: Int) -> Int { bytes.be16(at) else panic("the file is cut short") }

pub fn Thumbnail.of(jpeg: [u8]) -> Thumbnail {
  var picture = Thumbnail { width: 0, height: 0, channels: [] }
  var steps = Map<Int, Int>(), tables = Map<Int, Codes>(), at = 2
  loop {
    (marker, end) = (be16(jpeg, at), at + 2 + be16(jpeg, at + 2))
    body = jpeg[at + 4..end]
    match marker {
      0xffdb => for table in body.chunks(65) { steps[table[0]] = table[1] }
      0xffc4 => tables[body[0]] = Codes { counts: body[1..17], symbols: body[17..] }
      0xffc0 => {
        channels = body[6..].chunks(3).map(it => Channel { blocks: it[1] % 16, step: steps[it[2]] })
        picture = Thumbnail { width: be16(body, 3), height: be16(body, 1), channels }
      }
      0xffda => {
        picture.read_tiles(jpeg[end..], body, tables)
        return picture
      }
      else => {}
    }

    at = end
  }
}

fn Thumbnail.tile_size(self) -> Int { 8 * @channels[0].blocks }
fn Thumbnail.tiles_across(self) -> Int { @width.ceil_div(@tile_size()) }

fn Thumbnail.read_tiles(edit self, bytes: [u8], header: [u8], tables: Map<Int, Codes>) {
  var bits = Bits { bytes }
  for _ in 0..@tiles_across() * @height.ceil_div(@tile_size()) {
    for i in 0..3 {
      edit channel = @channels[i]
      choice = Int(header[2 + 2 * i])
      for _ in 0..channel.blocks * channel.blocks {
        length = bits.symbol(tables[choice / 16])
        channel.last += bits.number(length)
        channel.levels.push(F64(channel.last * channel.step) / 8.0)
        bits.skip_detail(tables[16 + choice % 16])
      }
    }
  }
}

// The average color of the block that has this pixel of the whole picture.
pub fn Thumbnail.color_at(self, x: Int, y: Int) -> TestColor {
  size = @tile_size()
  tile = y / size * @tiles_across() + x / size
  [luma, blue, red] = @channels.map(it => {
    (across, down) = (x % size * it.blocks / size, y % size * it.blocks / size)
    it.levels[(tile * it.blocks + down) * it.blocks + across]
  }) else panic("it isn't in color")

  TestColor {
    r: level(luma + 1.402 * red),
    g: level(luma - 0.344 * blue - 0.714 * red),
    b: level(luma + 1.772 * blue),
    a: 255,
  }
}

fn level(centered: F64) -> Int { (centered + 128.0).round().to_int_clamped(0, 255) }
