// A grid of colors, and the files that it can be saved as.
import shading { Rgb, saturate }

// The pixels run in rows from the top left, and are in linear light.
pub data Picture { width: Size, height: Size, pixels: List<Rgb> }
  where pixels.size == width * height

fn srgb_bytes(color: Rgb) -> [u8; 3] {
  encoded = color.map(saturate).to_srgb() * 255 + 0.5
  [
    u8(encoded.r.to_int_clamped(0, 255)),
    u8(encoded.g.to_int_clamped(0, 255)),
    u8(encoded.b.to_int_clamped(0, 255)),
  ]
}

pub fn Picture.to_ppm(self) -> List<u8> {
  var out = copy "P6\n{@width} {@height}\n255\n".bytes
  for pixel in @pixels { out.extend(srgb_bytes(pixel)) }
  out
}

// Browsers can show a BMP inside an SVG, and can't show a PPM.
pub fn Picture.to_bmp(self) -> List<u8> {
  row_bytes = (3 * @width).round_up(4)
  var out = copy "BM".bytes
  for field in [54 + row_bytes * @height, 0, 54, 40, @width, @height] { out.put_le32(u32(field)) }
  out.put_le16(1)   // planes
  out.put_le16(24)  // bits in a pixel
  out.grow_by(24, 0)
  for y in reverse 0..@height {
    for pixel in @pixels[y * @width..(y + 1) * @width] {
      [red, green, blue] = srgb_bytes(pixel)
      out.extend([blue, green, red])
    }

    out.grow_by(row_bytes - 3 * @width, 0)
  }

  out
}

// Averages square blocks of pixels, as small as will bring the width within the limit.
pub fn Picture.shrunk(self, max_width: Size) -> Picture {
  block = @width.ceil_div(max_width)
  (width, height) = (@width / block, @height / block)
  pixels = List.filled_by(width * height, index => {
    corner = (index / width * @width + index % width) * block
    var total = shading.black
    for k in 0..block * block { total += @pixels[corner + k / block * @width + k % block] }
    total / F32(block * block)
  })

  Picture { width, height, pixels }
}

test "a BMP's rows are padded, and run from the bottom in blue, green and red" {
  bmp = Picture {
    width: 1,
    height: 2,
    pixels: [shading.srgb(0x102030), shading.srgb(0x405060)],
  }.to_bmp()

  expect bmp.le32(2) == 62 and bmp.le32(18) == 1 and bmp.le32(22) == 2 and bmp.le16(28) == 24
  expect bmp[54..] == [0x60, 0x50, 0x40, 0, 0x30, 0x20, 0x10, 0]
}

test "shrinking averages each block" {
  picture = Picture { width: 5, height: 2, pixels: List.filled_by(10, i => shading.gray(F32(i))) }
  expect picture.shrunk(3)
    == Picture { width: 2, height: 1, pixels: [shading.gray(3), shading.gray(5)] }
  expect picture.shrunk(5) == picture
}

test "a PPM has its colors as they were written, and clips what's too bright" {
  picture = Picture { width: 2, height: 1, pixels: [shading.srgb(0x12b9fe), shading.rgb(7, 0, -1)] }
  expect picture.to_ppm() == concat(["P6\n2 1\n255\n", [0x12, 0xb9, 0xfe, 255, 0, 0]])
}
