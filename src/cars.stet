// Turns the reports of a car into the time that it stood idle.
import ./grid { Cell }
import ./periods { slot_length }

// A car that has gone quiet for longer than this is no longer taken to be available.
const report_lifetime = 5m

pub type Availability = idle | busy | offline

pub data Report { at: Moment, cell: Cell, availability: Availability } where at >= Moment.epoch()

// A car may take a fare in the same tick of its clock as it became free. That doesn't work the
// other way round, or a repeat of the idle report would make a busy car idle again.
pub fn Report.comes_after(self, earlier: Report) -> Bool {
  @at > earlier.at
    or (@at == earlier.at and earlier.availability is :idle and @availability is not :idle)
}

// Idle time in one cell, within the slot that starts at `slot`.
pub data IdleSpell { slot: Moment, cell: Cell, length: Duration }

// A report holds until the car's next one. It's too short-lived to reach a third slot.
pub fn Report.idle_until(self, next: Moment) -> List<IdleSpell> {
  require @at <= next

  // A car's idle time never reaches past its next report, so no minute is counted twice.
  claim result.sum(spell => spell.length.micros())
    == if @availability is :idle { min(next - @at, 5m).micros() } else { 0 }
  claim every spell in result { spell.cell == @cell and spell.length > 0s }

  // Each slot gets just the part that falls in it.
  claim every spell in result {
    spell.slot.micros() % (15m).micros() == 0
      and spell.length == min(min(next, @at + 5m), spell.slot + 15m) - max(@at, spell.slot)
  }

  if @availability is not :idle or next == @at { return [] }
  end = min(next, @at + report_lifetime)
  slot = @at.round_down(slot_length)
  next_slot = slot + slot_length
  if end <= next_slot { return [IdleSpell { slot, cell: @cell, length: end - @at }] }

  [
    IdleSpell { slot, cell: @cell, length: next_slot - @at },
    IdleSpell { slot: next_slot, cell: @cell, length: end - next_slot },
  ]
}
