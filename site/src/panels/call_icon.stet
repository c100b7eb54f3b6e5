import ../rules/calls { Call }

table outline(call: Call) -> Str {
  :hop   => "M0 8V-8M-6 -2L0 -8L6 -2"
  :back  => "M0 -8V8M-6 2L0 8L6 2"
  :left  => "M6 8V2Q6 -3 1 -3H-7M-2 -8L-7 -3L-2 2"
  :right => "M-6 8V2Q-6 -3 -1 -3H7M2 -8L7 -3L2 2"
}

// A call's arrow, centred on the origin of a drawing.
pub view Arrow(call: Call) {
  <path
    data-call={call.name}
    d={outline(call)}
    fill="none"
    stroke="currentColor"
    stroke-width="2.6"
    stroke-linecap="round"
    stroke-linejoin="round"
  />
}

// The same arrow, to go among text.
pub view CallIcon(call: Call) {
  <svg class="call-icon" viewBox="-12 -12 24 24" aria-hidden="true"><Arrow call={call}/></svg>
}
