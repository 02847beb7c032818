// The colors of everything on the screen.
import extra/tui { Color, Style }
import ./bedding { Thing }
import ./poses { Sleeper }

pub data Rgb { red: u8, green: u8, blue: u8 }

pub type Percent = Int where 0 <= it <= 100

fn hex(code: u32) -> Rgb {
  Rgb { red: u8.wrap(code >> 16), green: u8.wrap(code >> 8), blue: u8.wrap(code) }
}

// This color, with `share` of `other` mixed in.
pub fn Rgb.mix(self, other: Rgb, share: Percent) -> Rgb {
  Rgb {
    red: blend(@red, other.red, share),
    green: blend(@green, other.green, share),
    blue: blend(@blue, other.blue, share),
  }
}

fn blend(from: Int, to: Int, share: Percent) -> u8 { u8((from * (100 - share) + to * share) / 100) }

pub fn Rgb.color(self) -> Color { :rgb(@red, @green, @blue) }

pub fn Rgb.style(self) -> Style { Style { color: @color() } }

pub const black = hex(0x101018)
pub const white = hex(0xffffff)
pub const sheet = hex(0x2c3148)
pub const ember = hex(0xc8642d)
pub const wood = hex(0x6b4528)
pub const collar = hex(0xe03030)
pub const fits = hex(0xa0ff80)
pub const blocked = hex(0xff3030)

pub const bold = Style { bold: true }
pub const dim = Style { dim: true }
pub const warning = Style { color: :yellow, bold: true }

pub table coat(who: Sleeper) -> Rgb {
  :ada => hex(0xb48cf0)
  :ben => hex(0x50c8a0)
  :dog => hex(0xe8b060)
}

pub table skin(who: Sleeper) -> Rgb {
  :ada => hex(0xf2c9a8)
  :ben => hex(0xb98058)
  :dog => hex(0xf8ecd8)
}

pub table hair(who: Sleeper) -> Rgb {
  :ada => hex(0xb0481e)
  :ben => hex(0x2a1c16)
  :dog => hex(0x94642c)
}

pub table fabric(thing: Thing) -> Rgb {
  :red_blanket  => hex(0xb03850)
  :blue_blanket => hex(0x3868c8)
  :bottle       => hex(0xff5a78)
  :white_pillow => hex(0xe4e8f0)
  :cream_pillow => hex(0xe8dcb4)
  :green_pillow => hex(0xa8cc90)
  :biscuit      => hex(0xffe066)
}

// The mattress glows more like an ember the warmer it is.
pub fn mattress(glow: Int) -> Rgb { sheet.mix(ember, min(glow, 70)) }

// Letters and flat paint mark a cell as warm from this much glow.
pub const warm_from = 15

// Flat paint is for a terminal with 256 colors, so each shade has to be exactly one of those.
pub table flat_mattress(glow: Int) -> Rgb {
  30..        => hex(0xd75f00)
  warm_from.. => hex(0x875f00)
  else        => hex(0x3a3a3a)
}

// A part of a blanket. A lump is where it lies over a pillow or the bottle.
pub type Patch = hem | light | dark | lump

pub table flat_red(patch: Patch) -> Rgb {
  :hem   => hex(0xd70000)
  :light => hex(0xaf0000)
  :dark  => hex(0x870000)
  :lump  => hex(0xd78787)
}

pub table flat_blue(patch: Patch) -> Rgb {
  :hem   => hex(0x5f87d7)
  :light => hex(0x005fd7)
  :dark  => hex(0x005faf)
  :lump  => hex(0x87afff)
}

expect black.mix(white, 0) == black and black.mix(white, 100) == white
