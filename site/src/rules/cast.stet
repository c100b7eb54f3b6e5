// The members of the side. A dance for three takes the first three, and so on.

pub table Member | title: Str | initial: Str | lag: Int | color: Literal {
  ada            | "Ada"      | "A"          | 0        | "#c9302c"
  ben            | "Ben"      | "B"          | 1        | "#1f62c4"
  col            | "Old Col"  | "C"          | 3        | "#7a3fb0"
  dot            | "Dot"      | "D"          | 0        | "#b85c00"
  eli            | "Eli"      | "E"          | 1        | "#0b7678"
  fay            | "Fay"      | "F"          | 2        | "#c22a7d"
}

// Lists of dancers, steps and marks are all in the order of the table above.
pub fn member(index: Int) -> Member { Member.all[index] }
