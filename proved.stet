// The promises of SPEC.md, proved for any sequence of the public calls.

import ./core/pile { strains_of }
import ./core/promises { closed_cycles, is_count_of, is_in_order, left_open, reversals_of }
import ./core/thinning { range_at }
import ./strainlog { Cycle, Cycles, Replay, Strain, StrainLog, Tick }

pub type Call = add(Strain) | add_all(List<Strain>) | skip(Size) | ask | save_and_restore(Size?)

// The readings that a log accepted, and what it says of them.
pub data Report {
  accepted: List<Strain>,
  replay: List<Strain>,
  kept: Cycles,
  tallied: Int,
  tallied_halves: Int,
  cutoff: Int,
}

pub fn report_after(calls: [Call], bytes: Size, tick: Tick) -> Report {
  // Every cycle larger than the reported cutoff keeps its exact peak and valley.
  claim every cycle: Cycle {
    if cycle.peak - cycle.valley > result.cutoff {
      result.kept.closed.count_of(cycle)
        == closed_cycles(reversals_of(result.accepted)).count_of(cycle)
    }
  }

  // The swings that haven't closed are kept exactly too, apart from the oldest few. Those are the
  // tallied half cycles, and none is larger than the cutoff.
  claim 0 <= result.tallied_halves <= left_open(reversals_of(result.accepted)).size
    and left_open(result.replay)
      == left_open(reversals_of(result.accepted))[result.tallied_halves..]
  claim every i in 0..result.tallied_halves {
    range_at(left_open(reversals_of(result.accepted)), i) <= result.cutoff
  }

  // Kept and tallied cycles add up to the original count, for whole and half cycles separately.
  claim result.kept.closed.size + result.tallied
    == closed_cycles(reversals_of(result.accepted)).size
  claim result.kept.open.size + result.tallied_halves
    == max(left_open(reversals_of(result.accepted)).size - 1, 0)

  // The highest and lowest strains are never removed.
  claim every strain in result.accepted {
    (any low in result.replay { low <= strain }) and (any high in result.replay { high >= strain })
  }

  // Surviving reversals are real ones, and stay in their original order.
  claim is_in_order(result.replay, reversals_of(result.accepted))

  // The kept cycles are those of the replay.
  claim is_count_of(result.kept, result.replay)

  var log = StrainLog.new(bytes, tick), accepted = List<Strain>()
  for call in calls {
    // Each call's claims carry this on, and the promises follow from it.
    invariant log.has_logged(accepted)

    make(call, edit log, edit accepted)
  }

  report = report_of(edit log, accepted)
  proof promises.thinning_keeps_promises(report.accepted, log.summary())
  report
}

// Asks a log every question.
fn report_of(edit log: StrainLog, accepted: [Strain]) -> Report {
  proved require log.has_logged(accepted)

  claim log.has_logged(accepted) and result.accepted == accepted
  claim result.replay == log.summary().strains and is_count_of(result.kept, result.replay)
  claim result.tallied == log.summary().tallied and result.cutoff == log.summary().cutoff
  claim result.tallied_halves == log.summary().halves

  _ = log.histogram()
  _ = log.half_histogram()
  proof strainlog.logging_goes_on(old log, accepted, [], log)
  Report {
    accepted,
    replay: log.replay(strains_in),
    kept: log.kept_cycles(),
    tallied: log.tallied_count(),
    tallied_halves: log.tallied_half_count(),
    cutoff: log.cutoff(),
  }
}

// Makes a call, and notes the readings that weren't refused.
fn make(call: Call, edit log: StrainLog, edit accepted: List<Strain>) {
  proved require log.has_logged(accepted)

  claim log.has_logged(accepted)

  start = log.now
  match call {
    :add(strain) => {
      log.add(strain) catch _ { return }
      accepted.push(strain)
    }
    :add_all(readings) => {
      log.add_all(readings) catch _ {}
      accepted.extend(readings[..log.now - start])
    }
    :skip(periods) => {
      log.skip(periods) catch _ { return }
    }
    :ask => _ = report_of(edit log, accepted)
    :save_and_restore(bytes) => {
      saved = log.save()
      proof strainlog.restoring_loses_nothing(log, accepted, saved, bytes)
      log = StrainLog.restore(saved, bytes) catch _ { return }
    }
  }
}

fn strains_in(reversals: Replay) -> List<Strain> {
  spec points = reversals.points()

  claim result == strains_of(points)

  var replay = reversals, strains = List<Strain>()
  while replay.next() is some(reversal) {
    invariant strains.size <= points.size and replay.points() == points[strains.size..]

    strains.push(reversal.strain)
  }

  strains
}
