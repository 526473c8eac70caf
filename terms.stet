// The words that the log's claims use, and that a caller's may. None of this is compiled.

part of strainlog

// What the log would hold if it kept every reversal in its backlog.
internal spec fn StrainLog.summary(self) -> Summary { summary_of(@backlog, @recorder, @now) }

spec fn summary_of(waiting: Backlog, settled: Recorder, now: Int) -> Summary {
  require 0 <= now - waiting.start < waiting.window.size

  settled.summary().followed_by(waiting.window[1..now - waiting.start + 1])
}

// The clock, the screen, what it remembers, the outages and the loss.
internal spec fn StrainLog.gauge(self) -> Gauge { @intake.gauge(@now) }

// Whether the log has the reversals of these readings, apart from the small cycles and half cycles
// that it has tallied.
pub spec fn StrainLog.has_logged(self, readings: [Strain]) -> Bool {
  promises.empty_log().leads_to(readings, @summary())
}

// Whether `after` is what this log may become by accepting these readings.
pub spec fn StrainLog.accepts(self, readings: [Strain], after: StrainLog) -> Bool {
  @summary().leads_to(readings, after.summary())
    and after.recorder.history.has_memory_of(@recorder.history)
}

// Whether `after` is what this log may become by screening these readings, and accepting the rest.
pub spec fn StrainLog.takes(self, readings: [Strain], after: StrainLog) -> Bool {
  @accepts(@gauge().logged(readings), after)
    and after.gauge() == @gauge().after_all(readings)
    and after.now == @now + readings.size
}

// Whether the log has no room for this reading, which is neither screened out nor a new extreme.
pub spec fn StrainLog.refuses(self, strain: Strain) -> Bool {
  @is_full() and @surrounds(strain) and not @gauge().stops(strain)
}

// Whether `after` is what this log may become by losing a reading that it has no room for.
pub spec fn StrainLog.loses(self, strain: Strain, after: StrainLog) -> Bool {
  @refuses(strain)
    and @accepts([], after)
    and after.gauge() == @gauge().after_loss(strain)
    and after.now == @now + 1
}

// Whether `after` is what this log may become by taking or losing each of these readings.
pub spec fn StrainLog.takes_or_loses(self, readings: [Strain], after: StrainLog) -> Bool {
  opaque

  decreases readings.size

  @takes(readings, after) or any at in 0..readings.size {
    any full: StrainLog {
      any next: StrainLog {
        @takes_or_loses(readings[..at], full)
          and full.loses(readings[at], next)
          and next.takes(readings[at + 1..], after)
      }
    }
  }
}

// Whether `after` is this log with no readings left waiting. That's all that a question may change.
pub spec fn StrainLog.catches_up_to(self, after: StrainLog) -> Bool {
  @accepts([], after)
    and after.now == @now
    and after.intake == @intake
    and after.now == after.backlog.start
    and (@now > @backlog.start or identical(after, self))
}

// Whether the log holds both a lower strain and a higher one, so that this is no new extreme.
pub spec fn StrainLog.surrounds(self, strain: Strain) -> Bool {
  kept = @summary().strains
  (any low in kept { low < strain }) and (any high in kept { high > strain })
}

// Whether the log is out of memory, and has no closed cycle to remove, and too few growing swings.
pub spec fn StrainLog.is_full(self) -> Bool {
  kept = @recorder.history
  @now == @backlog.start
    and smallest_cycle(kept.strains()) == no_cycle
    and kept.older.size < kept.size
    and bytes_for(kept.points()[..kept.older.size + 1]) > @bytes()
    and not archive.can_shed(kept.points(), kept.older.size + 1, @bytes())
}

pub spec fn StrainLog.bytes(self) -> Size { @recorder.history.older.capacity() }
