// The colors of each hour, which blend into one another as the disk turns.
import ../rules/hour { Hour }
import ./layout { fraction, quarter_turn }

pub table Surface | dawn: u32 | noon: u32 | dusk: u32 | midnight: u32 {
  snow            | 0xfff0ea  | 0xfbfdff  | 0xf0c2b8  | 0x3b4d82
  far_snow        | 0xecc3d2  | 0xd5e7f6  | 0x8f76b4  | 0x18224a
  shadow          | 0x6a5590  | 0x3d6d9e  | 0x3a2468  | 0x040820
  ice             | 0xb4d0ea  | 0x9cd8ee  | 0xa5a3dc  | 0x1c3768
  deep_ice        | 0x93b2dc  | 0x6fbde2  | 0x8280c6  | 0x12234c
  disk            | 0xeef2fb  | 0xe6f8fd  | 0xe9d6ee  | 0x39649c
  disk_rim        | 0xcfe0f4  | 0xc0e9f7  | 0xc6bbe8  | 0x2a4f86
  swept           | 0xfffbf8  | 0xffffff  | 0xfff0ee  | 0x7ba3d6
  water           | 0x2f4a7c  | 0x155583  | 0x2d2866  | 0x040a1e
  ink             | 0x2c3c6c  | 0x17446c  | 0x2b2460  | 0xcfe2ff
  pine            | 0x3c6673  | 0x25705f  | 0x3a3f72  | 0x0e1c38
  snowcap         | 0xfff8f4  | 0xfdfeff  | 0xffe0d2  | 0x7488bd
  timber          | 0x5d4044  | 0x5d4034  | 0x432a44  | 0x141630
  paint           | 0xbf4d52  | 0xc4433c  | 0x9c3a55  | 0x552a48
  lamp            | 0xffedc2  | 0xdff1fb  | 0xffd583  | 0xffc65c
}

// The color that stands for an hour, on its signs and wherever else it's mentioned.
pub table hour_color(hour: Hour) -> Literal {
  :dawn     => "#ffab9e"
  :noon     => "#ffd95e"
  :dusk     => "#cfa6ff"
  :midnight => "#7fe6c8"
}

// The light when the disk is this many quarter turns past dawn.
pub data Light { quarters: F64 }

fn hour_before(quarters: F64) -> Hour {
  Hour.after(quarters.floor().to_int() else panic("the disk's angle is always finite"))
}

pub fn Light.nearest_hour(self) -> Hour { hour_before(@quarters + 0.5) }

pub fn Light.on(self, surface: Surface, opacity: F64 = 1.0) -> Text {
  colors = [surface.dawn, surface.noon, surface.dusk, surface.midnight]
  hour = hour_before(@quarters)
  share = fraction(@quarters)
  channels = [16, 8, 0].map(shift => {
    from = F64(u8.wrap(colors[Int(hour)] >> shift))
    to = F64(u8.wrap(colors[Int(hour.next())] >> shift))
    (from + (to - from) * share).to_fixed(0)
  })

  "rgb({channels.join(" ")} / {opacity})"
}

// How far to the right shadows lean, from -1 at dawn to 1 at dusk.
pub fn Light.slant(self) -> F64 { -(@quarters * quarter_turn).cos() }
