// The color of each verdict. The chart's tiles and the cells in the Chart view both take it from
// here.
import shading { Rgb, srgb }
import ../rules/chart { Verdict }

// These are as CSS writes them.
pub data Ink { r: u8, g: u8, b: u8 }

pub table ink_of(verdict: Verdict) -> Ink {
  :form     => Ink { r: 42, g: 143, b: 208 }
  :hold     => Ink { r: 74, g: 79, b: 124 }
  :dissolve => Ink { r: 74, g: 22, b: 49 }
}

pub fn Ink.light(self) -> Rgb { srgb((u32(@r) << 16) | (u32(@g) << 8) | u32(@b)) }
