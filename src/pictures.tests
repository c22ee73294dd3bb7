// The pictures that are made here have real headers, and stand-ins for their pixels.

pub fn png(width: u32, height: u32, rest: [u8] = []) -> List<u8> {
  var header = List<u8>()
  for side in [width, height] { header.put_be32(side) }
  header.extend([1, 0, 0, 0, 0])
  concat([
    png_start,
    png_chunk("IHDR", header),
    rest,
    png_chunk("IDAT", "x"),
    png_chunk("IEND", ""),
  ])
}

pub const png_start: [u8] = [0x89, 'P', 'N', 'G', 13, 10, 26, 10]

fn png_chunk(name: Str, body: [u8]) -> List<u8> {
  var size = List<u8>()
  size.put_be32(u32(body.size))
  concat([size, name, body, "crc."])
}

pub fn jpeg(width: u16, height: u16) -> List<u8> { jpeg_of(jpeg_frame(width, height)) }

fn jpeg_of(segments: [u8]) -> List<u8> {
  concat([[0xff, 0xd8], jpeg_segment(0xe0, "JFIF"), segments, [0xff, 0xd9]])
}

// A frame's header and its scan, which has an escaped 0xff and a restart marker.
fn jpeg_frame(width: u16, height: u16, marker: u8 = 0xc0) -> List<u8> {
  var header: List<u8> = [8]
  for side in [height, width] { header.put_be16(side) }
  header.extend([1, 1, 0x11, 0])
  scan: [u8] = [7, 0xff, 0, 0xc0, 0xff, 0xd0, 7]
  concat([jpeg_segment(marker, header), jpeg_segment(0xda, [1, 1, 0, 0, 63, 0]), scan])
}

fn jpeg_segment(marker: u8, body: [u8]) -> List<u8> {
  var start: List<u8> = [0xff, marker]
  start.put_be16(u16(body.size + 2))
  concat([start, body])
}

pub fn gif(width: u16, height: u16) -> List<u8> {
  gif_of(width, height, gif_frame(0, 0, width, height))
}

// Its two colors are made of the bytes that start a frame.
fn gif_of(width: u16, height: u16, blocks: [u8]) -> List<u8> {
  concat(["GIF89a", le16s([width, height]), [0x80, 0, 0], ",,,,,,", blocks, ";"])
}

fn gif_frame(left: u16, top: u16, width: u16, height: u16) -> List<u8> {
  concat([",", le16s([left, top, width, height]), [0x81], ",;!,;!,;!,;!", [2, 2], ",;", [0]])
}

fn le16s(numbers: [u16]) -> List<u8> {
  var bytes = List<u8>()
  for number in numbers { bytes.put_le16(number) }
  bytes
}

pub fn webp(width: u16, height: u16) -> List<u8> { webp_of(lossy_chunk(width, height)) }

fn webp_of(chunks: [u8]) -> List<u8> { webp_chunk("RIFF", concat(["WEBP", chunks])) }

fn lossy_chunk(width: u16, height: u16) -> List<u8> {
  webp_chunk("VP8 ", concat([[0x10, 0, 0, 0x9d, 0x01, 0x2a], le16s([width, height]), "x"]))
}

fn webp_chunk(name: Str, body: [u8]) -> List<u8> {
  var size = List<u8>()
  size.put_le32(u32(body.size))
  concat([name, size, body, List.filled(body.size % 2, u8(0))])
}

fn lossless_chunk(width: u16, height: u16) -> List<u8> {
  var body: List<u8> = [0x2f]
  body.put_le32(u32(width - 1) | (u32(height - 1) << 14) | (1 << 28))
  webp_chunk("VP8L", body)
}

fn le24s(numbers: [u16]) -> List<u8> { numbers.flat_map(it => concat([le16s([it]), [0]])) }

// ## Measuring

// The most that every format can hold.
type Side = u16 where 1 <= it <= 16_383
type Offset = u16 where it <= 16_382 and it % 2 == 0

data Frame { left: Offset, top: Offset, width: Side, height: Side }

type Format = png | jpeg | gif | lossy_webp | lossless_webp | animated_webp

// A file with a size of its own and then some frames, if its format can have those. `hidden` goes
// where a format keeps comments and thumbnails.
fn picture(format: Format, width: Side, height: Side, frames: [Frame], hidden: [u8]) -> List<u8> {
  match format {
    :png => png(width, height, concat([png_chunk("tEXt", hidden), frames.flat_map(png_frame)]))
    :jpeg => {
      start = concat([jpeg_segment(0xe1, hidden), [0xff], jpeg_segment(0xc4, hidden)])
      later = frames.flat_map(it => jpeg_frame(it.left + it.width, it.top + it.height))
      jpeg_of(concat([start, jpeg_frame(width, height, marker: 0xc2), later]))
    }
    :gif => {
      blocks = hidden.chunks(9).list().flat_map(block => concat([[u8(block.size)], block]))
      later = frames.flat_map(it => gif_frame(it.left, it.top, it.width, it.height))
      gif_of(width, height, concat(["!", [0xfe], blocks, [0], later]))
    }
    :lossy_webp => webp(width, height)
    :lossless_webp => webp_of(lossless_chunk(width, height))
    :animated_webp => {
      canvas = webp_chunk("VP8X", concat([[2, 0, 0, 0], le24s([width - 1, height - 1])]))
      webp_of(concat([canvas, webp_chunk("EXIF", hidden), frames.flat_map(webp_frame)]))
    }
  }
}

fn png_frame(frame: Frame) -> List<u8> {
  var body = List<u8>()
  numbers: [u16] = [0, frame.width, frame.height, frame.left, frame.top]
  for number in numbers { body.put_be32(number) }
  png_chunk("fcTL", concat([body, "timing"]))
}

fn webp_frame(frame: Frame) -> List<u8> {
  place = le24s([frame.left / 2, frame.top / 2, frame.width - 1, frame.height - 1, 100])
  webp_chunk("ANMF", concat([place, [0], lossy_chunk(frame.width, frame.height)]))
}

test "a picture is as large as the largest of its parts, whatever is hidden in it" (
  format: Format,
  width: Side,
  height: Side,
  frames: List<Frame>,
  thumbnail: (Format, Side),
) {
  hidden = picture(thumbnail.0, thumbnail.1, thumbnail.1, [], "")
  var sides = List<Int>()
  for side in [width, height] { sides.push(side) }
  if format is not :lossy_webp | :lossless_webp {
    for it in frames {
      sides.extend([Int(it.left) + it.width, Int(it.top) + it.height])
    }
  }

  expect longest_side(picture(format, width, height, frames, hidden)) == sides.max()
}

test "a WebP's small canvas and frame don't hide the large picture in them" {
  canvas = webp_chunk("VP8X", List.filled(10, u8(0)))
  large = each(lossy_chunk(9, 5_000), lossless_chunk(9, 5_000))
  frame = webp_chunk("ANMF", concat([List.filled(16, u8(0)), large]))
  for inside in [large, frame] {
    expect longest_side(webp_of(concat([canvas, inside]))) == 5_000
  }
}

test "the largest sizes that a header can hold are read in full" {
  expect longest_side(png(1, 0xffff_ffff)) == 0xffff_ffff
  expect longest_side(png(0x1_0001, 1)) == 0x1_0001
  expect longest_side(gif_of(1, 1, gif_frame(0xffff, 0, 0xffff, 1))) == 0x1_fffe
  expect longest_side(webp_of(webp_chunk("VP8X", [0, 0, 0, 0, 0, 0, 1, 0, 0, 0]))) == 0x1_0001
}

test "a picture that's cut short is measured as it was, or not at all" (
  format: Format,
  side: Side,
) {
  whole = picture(format, 1, side, [], "note")
  for size in 0..whole.size {
    expect (longest_side(whole[..size]) catch _ { side }) == side
  }
}

test "a picture has no size if that's missing, is 0, or follows something that can't be read" {
  unreadable = [
    concat([png_start, png_chunk("CgBI", "none"), png(1, 1)[8..]]),
    png(0, 1),
    jpeg_of([]),
    jpeg(1, 0),
    jpeg_of(concat([[0xff, 0xd0], jpeg_frame(1, 1)])),
    jpeg_of(concat([[0xff, 0xe1, 0, 0], jpeg_frame(1, 1)])),
    gif_of(1, 1, concat([[0], gif_frame(0, 0, 5_000, 5_000)])),
    webp_of(concat([webp_chunk("ALPH", ""), lossy_chunk(1, 1)])),
    webp_of(webp_chunk("VP8L", "")),
  ]

  for bytes in unreadable { expect longest_side(bytes) fails Unmeasured.unknown_size }
  for text in ["", "<svg/>", "RIFF....WAVE"] {
    expect longest_side(text) fails Unmeasured.not_a_picture
  }
}

test "no damage to a picture makes measuring it panic" (
  format: Format,
  frames: List<Frame>,
  damage: List<(u8, u8)>,
) {
  var bytes = picture(format, 300, 400, frames, "note")
  for (at, byte) in damage { bytes[Int(at) % bytes.size] = byte }
  expect (longest_side(bytes) catch _ { 1 }) >= 1
}
