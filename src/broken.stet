// The reasons why a folder's chunks can't be read as one whole trace.

pub type Broken =
  | missing(number: Int)
  | removed(Text)
  | duplicate(Text, Text)
  | changed(Text)
  | renumbered(Text, Text)
  | unnumbered(Text)

pub Broken is Shown {
  fn text(self) -> LogLine {
    match self {
      :missing(number) => "chunk {number} is missing, so the later ones weren't read"
      :removed(name) => "{name} was removed before it was read"
      :duplicate(one, other) => "{one} and {other} have the same number"
      :changed(name) => "{name} changed after it was read"
      :renumbered(name, later) => "{name} was renamed to {later} after it was read"
      :unnumbered(name) => "{name} has no number, so it wasn't read"
    }
  }
}
