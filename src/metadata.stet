// Takes out of a picture's file all that isn't needed to draw it, such as its author, its date and
// the scanner's name. Each format lists the parts that are kept, so an unknown one is dropped.

// Returns none unless the file is a whole PNG or JPEG.
pub fn stripped(file: [u8]) -> List<u8>? {
  if file.starts_with(png_start) { return stripped_png(file) }
  if file.starts_with(jpeg_start) { return stripped_jpeg(file) }
  none
}

const png_start: [u8] = [0x89, 'P', 'N', 'G', '\r', '\n', 0x1a, '\n']

// A chunk is its body's size, its name, its body and a checksum.
fn stripped_png(file: [u8]) -> List<u8>? {
  var kept: List<u8> = copy png_start, at = png_start.size
  loop {
    chunk = try file.slice(at, at + 12 + Int(try file.be32(at)))
    name = try chunk[4..8].utf8()
    if name is "IHDR" | "PLTE" | "tRNS" | "IDAT" | "IEND" { kept.extend(chunk) }
    if name == "IEND" { return kept }
    at += chunk.size
  }
}

const jpeg_start: [u8] = [0xff, 0xd8]
const jpeg_end: [u8] = [0xff, 0xd9]

// A segment is 0xff, a marker, and a body that begins with its own size.
fn stripped_jpeg(file: [u8]) -> List<u8>? {
  var kept: List<u8> = copy jpeg_start, at = jpeg_start.size
  while not file[at..].starts_with(jpeg_end) {
    [0xff, marker, ..] = file[at..] else return none
    if marker == 0xff {  // padding
      at += 1
      continue
    }

    body_end = at + 2 + Int(try file.be16(at + 2))
    segment =
      try file.slice(at, if marker == 0xda { try scan_end(file, body_end) } else { body_end })
    if is_for_drawing(marker, segment) { kept.extend(segment) }
    at += segment.size
  }

  kept.extend(jpeg_end)
  kept
}

fn is_for_drawing(marker: u8, segment: [u8]) -> Bool {
  match marker {
    0xc0..=0xcf | 0xda..=0xdd => true  // frames, scans and their tables
    0xee => segment.size == 16 and segment[4..].starts_with("Adobe")  // which colors it's in
    else => false
  }
}

// A scan's pixels follow its body, up to the next marker that isn't an escape or a restart.
fn scan_end(file: [u8], from: Int) -> Int? {
  for at in from..file.size - 1 {
    if file[at] == 0xff and file[at + 1] is not 0 | 0xd0..=0xd7 { return at }
  }

  none
}
