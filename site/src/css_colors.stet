// The pitches' and the pans' colours, as the page's styles need them.
import colors { Color }

// `packed` is 0xRRGGBB.
pub fn css_color(packed: u32) -> Color {
  colors.rgb(u8.wrap(packed >> 16), u8.wrap(packed >> 8), u8.wrap(packed))
}

expect "{css_color(0x0b7fc4)}" == "#0b7fc4"
