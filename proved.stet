// The promises of SPEC.md, proved for any sequence of the public calls.

import ./core/pile { strains_of }
import ./core/promises { closed_cycles, is_count_of, is_in_order, reversals_of }
import ./strainlog { Cycle, Cycles, Strain, StrainLog, Tick }

pub type Call = add(Strain) | add_all(List<Strain>) | skip(Size) | save_and_restore(Size?)

// The readings that a log accepted, and what it says of them.
pub data Report {
  accepted: List<Strain>,
  replay: List<Strain>,
  kept: Cycles,
  tallied: Int,
  cutoff: Int,
}

pub fn report_after(calls: [Call], bytes: Size, tick: Tick) -> Report {
  // Every cycle larger than the reported cutoff keeps its exact peak and valley.
  claim every cycle: Cycle {
    if cycle.peak - cycle.valley > result.cutoff {
      result.kept.closed.count_of(cycle)
        == closed_cycles(reversals_of(result.accepted)).count_of(cycle)
    }
  }

  // So does every swing that hasn't closed, whatever its size.
  claim promises.left_open(result.replay) == promises.left_open(reversals_of(result.accepted))

  // Kept and tallied cycles add up to the original cycle count.
  claim result.kept.closed.size + result.tallied
    == closed_cycles(reversals_of(result.accepted)).size

  // The highest and lowest strains are never removed.
  claim every strain in result.accepted {
    (any low in result.replay { low <= strain }) and (any high in result.replay { high >= strain })
  }

  // Surviving reversals are real ones, and stay in their original order.
  claim is_in_order(result.replay, reversals_of(result.accepted))

  // The kept cycles are those of the replay.
  claim is_count_of(result.kept, result.replay)

  var log = StrainLog.new(bytes, tick), accepted = List<Strain>()
  for call in calls {
    // Each call's claims carry this on, and the promises follow from it.
    invariant log.has_logged(accepted)

    make(call, edit log, edit accepted)
  }

  proof strainlog.answers_keep_promises(log, accepted)
  Report {
    accepted,
    replay: replayed(log),
    kept: log.kept_cycles(),
    tallied: log.tallied_count(),
    cutoff: log.cutoff(),
  }
}

// Makes a call, and notes the readings that weren't refused.
fn make(call: Call, edit log: StrainLog, edit accepted: List<Strain>) {
  proved require log.has_logged(accepted)

  claim log.has_logged(accepted)

  start = log.now
  match call {
    :add(strain) => {
      log.add(strain) catch _ { return }
      accepted.push(strain)
    }
    :add_all(readings) => {
      log.add_all(readings) catch _ {}
      accepted.extend(readings[..log.now - start])
    }
    :skip(periods) => {
      log.skip(periods) catch _ { return }
    }
    :save_and_restore(bytes) => {
      proof strainlog.restoring_loses_nothing(log, accepted, bytes)
      log = StrainLog.restore(log.save(), bytes) catch _ { return }
    }
  }
}

fn replayed(log: StrainLog) -> List<Strain> {
  spec points = log.replay().points()

  claim result == strains_of(points)

  var replay = log.replay(), strains = List<Strain>()
  while replay.next() is some(reversal) {
    invariant strains.size <= points.size and replay.points() == points[strains.size..]
    invariant strains == strains_of(points)[..strains.size]

    strains.push(reversal.strain)
  }

  strains
}
