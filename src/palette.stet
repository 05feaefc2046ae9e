// How things look. Whatever has a color also has a mark of its own, so nothing is lost without one.
import extra/tui { Color, Style }
import ./band { Verdict }

pub table Side | title: Str | color: Color {
  left         | "Left"     | :cyan
  right        | "Right"    | :magenta
}

pub const muted = Style { dim: true }

pub table verdict_color(verdict: Verdict) -> Color {
  :opening           => :red
  :trade             => :yellow
  :left_interrupts   => Side.left.color
  :left_hits_stance  => Side.left.color
  :right_hits_stance => Side.right.color
  :miss              => :usual
}
