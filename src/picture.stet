// A grid of colors, and the files that it can be saved as.
import shading { Rgb, saturate }

// The pixels run in rows from the top left, and are in linear light.
pub data Picture { width: Size, height: Size, pixels: List<Rgb> }
  where pixels.size == width * height

fn srgb_bytes(color: Rgb) -> [u8; 3] {
  encoded = color.map(saturate).to_srgb() * 255 + 0.5
  [
    u8(encoded.r.to_int_clamped(0, 255)),
    u8(encoded.g.to_int_clamped(0, 255)),
    u8(encoded.b.to_int_clamped(0, 255)),
  ]
}

pub fn Picture.to_ppm(self) -> List<u8> {
  var out = copy "P6\n{@width} {@height}\n255\n".bytes
  for pixel in @pixels { out.extend(srgb_bytes(pixel)) }
  out
}

test "a PPM has its colors as they were written, and clips what's too bright" {
  picture = Picture { width: 2, height: 1, pixels: [shading.srgb(0x12b9fe), shading.rgb(7, 0, -1)] }
  expect picture.to_ppm() == concat(["P6\n2 1\n255\n", [0x12, 0xb9, 0xfe, 255, 0, 0]])
}
