// The rosette that a finished dance earns.

pub table Award | title: Str       | color: Literal {
  gold          | "Gold rosette"   | "#e3a81c"
  silver        | "Silver rosette" | "#9aa5b1"
  bronze        | "Bronze rosette" | "#b9774a"
}

// A dance that's over par by no more than this earns silver.
pub const silver_margin = 3

pub fn earned(calls: Int, par: Int) -> Award {
  if calls <= par { :gold } else if calls <= par + silver_margin { :silver } else { :bronze }
}

expect [4, 5, 7, 8].map(calls => earned(calls, 4)) == [Award.gold, :silver, :silver, :bronze]
