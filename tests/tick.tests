// Worked cases of reading a log's tick, and of changing it in a restore.

import strainlog { StrainLog, Tick }

test "a log's tick can be read, and a save keeps it" (tick: Tick) {
  var log = StrainLog.new(64, tick)
  expect log.tick() == tick and StrainLog.restore(log.save()).tick() == tick
}
