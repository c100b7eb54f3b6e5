fn accepted(letters: Str) -> Text? {
  finished_dance(programme.pieces[0], letters).map(danced => calls.write(danced.history))
}

test accepted {
  "HHHR"   => "HHHR"
  "HHHRLL" => "HHHR"
  "HHHR?"  => none
  "HHH"    => none
  "HLHL"   => none
  ""       => none
}
