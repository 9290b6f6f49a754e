// Redraws every picture alike before it's sent.
import browser
import calls

const longest_side = 1600.0

// Copies just the pixels to a new JPEG, since a file's metadata and its format can give away who
// made it.
pub fn redrawn(file: File) -> File {
  await pixels_of(file) catch _ {
    fail calls.invalid("That file can't be read as a picture. Try a PNG or a JPEG.")
  }
}

// A drawing with a clear background goes on white.
fn pixels_of(file: File) -> File {
  bitmap = await window.create_image_bitmap(file)
  scale = longest_side / F64(max(bitmap.width, bitmap.height))
  (width, height) = ((F64(bitmap.width) * scale).ceil(), (F64(bitmap.height) * scale).ceil())
  canvas = OffscreenCanvas(width, height)
  pen = canvas.get_context("2d") else panic("a new canvas has a 2D context")
  pen.fill_style = "white"
  pen.fill_rect(0, 0, width, height)
  pen.image_smoothing_quality = :high
  pen.draw_image(bitmap, 0, 0, width, height)
  File([await canvas.convert_to_blob(quality: 0.9, type: "image/jpeg")], "sketch.jpg")
}
