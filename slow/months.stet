// Checks the rules on 90 days of a wagon. It takes over a minute, so the gate leaves it out.
//
//     stet build slow/months.stet -o tmp/months && tmp/months

import ../tests/long_run

fn main() { long_run.check(days: 90) }
