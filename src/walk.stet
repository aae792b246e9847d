// One reading of a watch, and the bytes that it depends on.
//
// Every function that takes part in a walk adds the bytes that it reads to `spans`. Its claim says
// that its result is right for any memory that has the same bytes there, so it's right now, and
// stays right until one of them changes.
must not panic

import ./memory { Span }
import ./reading { Reading }

// The spans include the invalid bytes that a broken chain stopped at, since a bank switch may make
// them valid.
pub data Walk { reading: Reading, spans: List<Span> }
