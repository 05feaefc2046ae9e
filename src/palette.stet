// How things look. Each outcome and kind of area has its own mark, so it reads without color.
import extra/tui { Color, Style }
import ./band { Verdict }

pub table Side | title: Str | color: Color {
  left         | "Left"     | :cyan
  right        | "Right"    | :magenta
}

pub const muted = Style { dim: true }

pub table verdict_color(verdict: Verdict) -> Color {
  :opening           => :red
  :trade             => :yellow
  :left_interrupts   => Side.left.color
  :left_hits_stance  => Side.left.color
  :right_hits_stance => Side.right.color
  :miss              => :usual
}

// How an offset looks in the band. A capital letter is a hit that interrupts.
pub table verdict_mark(verdict: Verdict) -> Str {
  :opening           => "R"
  :trade             => "T"
  :left_interrupts   => "L"
  :left_hits_stance  => "l"
  :right_hits_stance => "r"
  :miss              => "-"
}

pub table verdict_style(verdict: Verdict) -> Style {
  :opening           => Style { color: :white, background: :red, bold: true }
  :trade             => Style { color: :black, background: :yellow }
  :left_interrupts   => Style { color: :black, background: :cyan }
  :left_hits_stance  => Style { color: :white, background: :numbered(23) }
  :right_hits_stance => Style { color: :white, background: :numbered(53) }
  :miss              => Style { color: :white, background: :numbered(238) }
}

pub const strike_mark = "█"
pub const vulnerable_mark = "░"
pub const hit_mark = "X"
pub const hit_style = Style { color: :black, background: :yellow, bold: true }
