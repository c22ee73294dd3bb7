// Pictures of any size, for tests. They have real headers, and stand-ins for their pixels.

pub fn png(width: u32, height: u32, rest: [u8] = []) -> List<u8> {
  var header = List<u8>()
  for side in [width, height] { header.put_be32(side) }
  header.extend([1, 0, 0, 0, 0])
  concat([png_start, png_chunk("IHDR", header), rest, png_chunk("IDAT", "x"), png_chunk("IEND", "")])
}

pub const png_start: [u8] = [0x89, 'P', 'N', 'G', 13, 10, 26, 10]

fn png_chunk(name: Str, body: [u8]) -> List<u8> {
  var size = List<u8>()
  size.put_be32(u32(body.size))
  concat([size, name, body, "crc."])
}

pub fn jpeg(width: u16, height: u16) -> List<u8> { jpeg_of(jpeg_frame(width, height)) }

fn jpeg_of(segments: [u8]) -> List<u8> {
  concat([[0xff, 0xd8], jpeg_segment(0xe0, "JFIF"), segments, [0xff, 0xd9]])
}

// A frame's header and its scan, which has an escaped 0xff and a restart marker.
fn jpeg_frame(width: u16, height: u16, marker: u8 = 0xc0) -> List<u8> {
  var header: List<u8> = [8]
  for side in [height, width] { header.put_be16(side) }
  header.extend([1, 1, 0x11, 0])
  scan: [u8] = [7, 0xff, 0, 0xc0, 0xff, 0xd0, 7]
  concat([jpeg_segment(marker, header), jpeg_segment(0xda, [1, 1, 0, 0, 63, 0]), scan])
}

fn jpeg_segment(marker: u8, body: [u8]) -> List<u8> {
  var start: List<u8> = [0xff, marker]
  start.put_be16(u16(body.size + 2))
  concat([start, body])
}

pub fn gif(width: u16, height: u16) -> List<u8> {
  gif_of(width, height, gif_frame(0, 0, width, height))
}

// Its two colors are made of the bytes that start a frame.
fn gif_of(width: u16, height: u16, blocks: [u8]) -> List<u8> {
  concat(["GIF89a", le16s([width, height]), [0x80, 0, 0], ",,,,,,", blocks, ";"])
}

fn gif_frame(left: u16, top: u16, width: u16, height: u16) -> List<u8> {
  concat([",", le16s([left, top, width, height]), [0x81], ",;!,;!,;!,;!", [2, 2], ",;", [0]])
}

fn le16s(numbers: [u16]) -> List<u8> {
  var bytes = List<u8>()
  for number in numbers { bytes.put_le16(number) }
  bytes
}

pub fn webp(width: u16, height: u16) -> List<u8> { webp_of(lossy_chunk(width, height)) }

fn webp_of(chunks: [u8]) -> List<u8> { webp_chunk("RIFF", concat(["WEBP", chunks])) }

fn lossy_chunk(width: u16, height: u16) -> List<u8> {
  webp_chunk("VP8 ", concat([[0x10, 0, 0, 0x9d, 0x01, 0x2a], le16s([width, height]), "x"]))
}

fn webp_chunk(name: Str, body: [u8]) -> List<u8> {
  var size = List<u8>()
  size.put_le32(u32(body.size))
  concat([name, size, body, List.filled(body.size % 2, u8(0))])
}
