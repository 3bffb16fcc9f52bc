// The game's colors, and small helpers for drawing with them.
import extra/tui { Color, Frame, Run, Style }
import ./guests { Guest }

pub data Rgb { red: u8, green: u8, blue: u8 }

pub const night = rgb(0x0a0a12)
pub const faint = rgb(0x4a4a5e)
pub const muted = rgb(0x9494a8)
pub const paper = rgb(0xe8e4d8)
pub const amber = rgb(0xffcf6a)

pub fn rgb(code: u32) -> Rgb {
  Rgb { red: u8.wrap(code >> 16), green: u8.wrap(code >> 8), blue: u8.wrap(code) }
}

// These also round to six different colors on a terminal that has only 16.
pub table color_of(guest: Guest) -> Rgb {
  :ada    => rgb(0xff6b6b)
  :basil  => rgb(0x6fdc6f)
  :cora   => rgb(0x5fa8ff)
  :dmitri => rgb(0xffa53c)
  :edith  => rgb(0xdb86ff)
  :felix  => rgb(0x4fe3d6)
}

pub type Percent = Int where 0 <= it <= 100

pub fn Rgb.toward(self, other: Rgb, share: Percent) -> Rgb {
  Rgb {
    red: blend(@red, other.red, share),
    green: blend(@green, other.green, share),
    blue: blend(@blue, other.blue, share),
  }
}

fn blend(from: Int, to: Int, share: Percent) -> u8 { u8(from + (to - from) * share / 100) }

fn Rgb.color(self) -> Color { :rgb(@red, @green, @blue) }

// Every style has a background, so that the room is dark on a light terminal too.
pub fn ink(color: Rgb, on: Rgb = night, bold: Bool = false) -> Style {
  Style { color: color.color(), background: on.color(), bold }
}

pub fn words(text: Str, color: Rgb = paper, bold: Bool = false) -> Run {
  Run { text, style: ink(color, bold: bold) }
}

pub fn blank(columns: Size, rows: Size) -> Frame {
  var frame = Frame((columns, rows))
  for row in 0..rows { frame.put(0, row, " ".repeat(columns), ink(paper)) }
  frame
}

// An empty frame with a border and a title.
pub fn boxed(title: Str, columns: Size, rows: Size) -> Frame {
  var frame = blank(columns, rows)
  frame.put(0, 0, "╭{"─".repeat(columns - 2)}╮", ink(faint))
  frame.put(0, rows - 1, "╰{"─".repeat(columns - 2)}╯", ink(faint))
  for row in 1..rows - 1 {
    for column in [0, columns - 1] { frame.put(column, row, "│", ink(faint)) }
  }

  frame.put(2, 0, " {title} ", ink(muted))
  frame
}

// A bar that's `width` cells long, of which the first few are filled.
pub fn gauge(filled: Size, width: Size, color: Rgb) -> List<Run> {
  [words("━".repeat(filled), color), words("─".repeat(width - filled), faint)]
}

pub fn name(guest: Guest) -> Run { words(guest.title, color_of(guest), bold: true) }

pub fn initial(guest: Guest) -> Run { words(guest.initial(), color_of(guest), bold: true) }
