// Checks the rules on a week of a wagon. slow/months.stet does the same for 90 days.

import ../tests/long_run

fn main() { long_run.check(days: 7) }
