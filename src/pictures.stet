// Reads how large a picture is from its headers. A file can give a size in several places, such as
// each frame of an animation, and browsers differ in which they go by. So all of them count.

pub type Unmeasured = not_a_picture | unknown_size

// A width and a height, in pixels. For a frame, they're measured from the whole picture's corner.
type Sizes = List<(Int, Int)>

const png_signature: [u8] = [0x89, 'P', 'N', 'G', 13, 10, 26, 10]

// The largest width or height that a PNG, a JPEG, a GIF or a WebP gives.
pub fn longest_side(bytes: [u8]) -> Int {
  found = if bytes.starts_with(png_signature) {
    png_sizes(bytes)
  } else if bytes.starts_with([0xff, 0xd8, 0xff]) {
    jpeg_sizes(bytes)
  } else if bytes.starts_with("GIF87a") or bytes.starts_with("GIF89a") {
    gif_sizes(bytes)
  } else if bytes.starts_with("RIFF") and has_at(bytes, 8, "WEBP") {
    webp_sizes(bytes)
  } else {
    fail Unmeasured.not_a_picture
  }

  sizes = found else fail Unmeasured.unknown_size

  // A JPEG whose height is 0 leaves it to be given later.
  if sizes.any(((width, height)) => width == 0 or height == 0) { fail Unmeasured.unknown_size }
  sizes.map(((width, height)) => max(width, height)).max() else fail Unmeasured.unknown_size
}

fn has_at(bytes: [u8], at: Int, expected: [u8]) -> Bool {
  at <= bytes.size and bytes[at..].starts_with(expected)
}

// A chunk is its body's length, its name, its body and a checksum.
fn png_sizes(bytes: [u8]) -> Sizes? {
  if not has_at(bytes, 12, "IHDR") { return none }
  var sizes: Sizes = [], at = 8
  while bytes.be32(at) is some(length) and not has_at(bytes, at + 4, "IEND") {
    if has_at(bytes, at + 4, "IHDR") {
      sizes.push((try bytes.be32(at + 8), try bytes.be32(at + 12)))
    } else if has_at(bytes, at + 4, "fcTL") {
      (width, height) = (try bytes.be32(at + 12), try bytes.be32(at + 16))
      (left, top) = (try bytes.be32(at + 20), try bytes.be32(at + 24))
      sizes.push((Int(left) + width, Int(top) + height))
    }

    at += 12 + Int(length)
  }

  sizes
}

// A segment is 0xff, a marker, its length and its body. Each frame's pixels follow its segments.
fn jpeg_sizes(bytes: [u8]) -> Sizes? {
  var sizes: Sizes = [], at = 2
  while bytes.be16(at) is some(marker) and marker != 0xffd9 {
    match marker {
      0xffff => at += 1  // Padding.
      0xffc0..=0xffcf | 0xffda..=0xfffe => {
        is_frame = marker is 0xffc0..=0xffcf | 0xffde and marker is not 0xffc4 | 0xffc8 | 0xffcc
        if is_frame { sizes.push((try bytes.be16(at + 7), try bytes.be16(at + 5))) }
        length = try bytes.be16(at + 2)
        if length < 2 { return none }
        at += 2 + Int(length)
      }
      else => {
        // These are pixels. If no frame has begun, decoders differ in how they skip them.
        if sizes.is_empty() { return none }
        at += 1
      }
    }
  }

  sizes
}

// After the size of the whole come frames and extensions, each of which ends in a run of blocks.
fn gif_sizes(bytes: [u8]) -> Sizes? {
  var sizes: Sizes = [(try bytes.le16(6), try bytes.le16(8))]
  var at = 13 + palette_size(try bytes.get(10))
  while bytes.get(at) is some(kind) and kind != ';' {
    match kind {
      '!' => at += 2
      ',' => {
        (left, top) = (try bytes.le16(at + 1), try bytes.le16(at + 3))
        (width, height) = (try bytes.le16(at + 5), try bytes.le16(at + 7))
        sizes.push((Int(left) + width, Int(top) + height))
        at += 11 + palette_size(try bytes.get(at + 9))
      }
      else => return none
    }

    while bytes.get(at) is some(length) and length > 0 { at += 1 + Int(length) }
    at += 1
  }

  sizes
}

fn palette_size(flags: u8) -> Int {
  if flags < 0x80 { 0 } else { 6 << Int(flags & 7) }
}

// A chunk is its name, its body's length and its body, which is padded to an even length.
fn webp_sizes(bytes: [u8]) -> Sizes? {
  if not ["VP8 ", "VP8L", "VP8X"].any(name => has_at(bytes, 12, name)) { return none }
  var sizes: Sizes = [], at = 12
  while bytes.le32(at + 4) is some(length) {
    (name, body) = (bytes[at..at + 4], bytes[at + 8..])
    at += 8 + Int(length) + Int(length % 2)
    if name == "VP8 ".bytes {
      sizes.push((try body.le16(6) & 0x3fff, try body.le16(8) & 0x3fff))
    } else if name == "VP8L".bytes {
      packed = try body.le32(1)
      sizes.push(((packed & 0x3fff) + 1, ((packed >> 14) & 0x3fff) + 1))
    } else if name == "VP8X".bytes {
      sizes.push((try le24(body, 4) + 1, try le24(body, 7) + 1))
    } else if name == "ANMF".bytes {
      (left, top) = (2 * try le24(body, 0), 2 * try le24(body, 3))
      sizes.push((left + try le24(body, 6) + 1, top + try le24(body, 9) + 1))
      at = bytes.size - body.size + 16  // The frame's own chunks are inside this one.
    }
  }

  sizes
}

fn le24(bytes: [u8], at: Int) -> Int? {
  Int(try bytes.le16(at)) + (Int(try bytes.get(at + 2)) << 16)
}
