// The three controllers' channels.

pub table Channel | label: Str {
  a               | "A"
  b               | "B"
  c               | "C"
}

pub fn with_label(label: Str) -> Channel? { Channel.all.first_where(each => each.label == label) }
