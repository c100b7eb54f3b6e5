// Looking at what a call would do. This changes neither the dance nor what's saved.
import ./caller
import ./rules/calls { Call }
import ./rules/looks { Look, Looks, Means }

var under_way = Looks()

pub live previewed = @under_way.previewed()

pub fn begin(means: Means, call: Call) {
  if caller.is_calling { @under_way.begin(Look { means, call }) }
}

pub fn end(means: Means, call: Call) { @under_way.end(Look { means, call }) }

// The buttons go when the dance is over, and then nothing is heard to leave them.
pub fn end_all() { @under_way = Looks() }
