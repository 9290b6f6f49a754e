// pictures.tests hides notes in both formats, and sends them through the server.
import ./studio { plain_jpeg, plain_png, signed_png }

test "a file that's cut short is refused" {
  for file in [plain_png(), copy plain_jpeg] {
    expect stripped(file) == file
    for size in 0..file.size { expect stripped(file[..size]) is none }
  }
}

test "a JPEG keeps its colors and every scan, with their escapes and restarts" {
  colors = concat([[0xff, 0xee, 0, 14], "Adobe", [0, 100, 0, 0, 0, 0, 2]])
  scan: [u8] = [0xff, 0xda, 0, 3, 1, 7, 0xff, 0, 7, 0xff, 0xd0, 7]
  padded_comment: [u8] = [0xff, 0xff, 0xfe, 0, 5, 'L', 'e', 'a']
  expect stripped(concat([jpeg_start, colors, scan, padded_comment, scan, jpeg_end]))
    == concat([jpeg_start, colors, scan, scan, jpeg_end])
}

test "a damaged file is refused, or else has nothing more to take out" (at: u16, byte: u8) {
  var file: List<u8> = copy each(signed_png, plain_jpeg)
  file[Int(at) % file.size] = byte
  if stripped(file) is some(kept) { expect stripped(kept) == kept }
}
