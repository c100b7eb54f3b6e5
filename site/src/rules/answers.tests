import ./calls { Call }

// A shortest answer for each piece, in the programme's order. These were found by a separate
// program, which tried every history.
pub const shortest: List<Text> = [
  "HHHR", "HLHL", "HHRBR", "HRHHLH", "HHRHL", "HHRHR", "HLLLHH", "HHLHHL", "LHHLHLL", "HRHHLLL",
  "HLHRRBR", "HLRHLLLHR",
]

pub fn called(letters: Str) -> List<Call> { calls.read(letters) else panic("not a history") }
