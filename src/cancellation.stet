// What it costs to release a slot, and when that goes up.
import json { Json }
import time { Date }
import ./printing { Money, Reservation }

// Releasing is free before the first step, and forfeits the whole price once the slot has started.
pub fn fee_on(reservation: Reservation, day: Date) -> Money {
  spec steps = reservation.cancellation_fees
  claim if day >= reservation.starts_on { result == reservation.price }
  claim if day < reservation.starts_on {
    (every step in steps {
      if step.from <= day { step.fee <= result }
    }) and (result == 0 or any step in steps { step.from <= day and step.fee == result })
  }

  if day >= reservation.starts_on { return reservation.price }
  begun = reservation.cancellation_fees.filter(step => step.from <= day)
  begun.max_by(step => step.fee)?.fee else 0
}

// `last_cheap_day` is none if the fee can't rise any more, and `fee_after` is then too.
pub data Advice { fee_today: Money, last_cheap_day: Date?, fee_after: Money? }
pub Advice is Json { writes_null = true }

pub fn advise(reservation: Reservation, today: Date) -> Advice {
  claim result.fee_today == fee_on(reservation, today)

  // Nobody who waits until the last cheap day pays more for it.
  claim every day: Date {
    if today <= day and day <= (result.last_cheap_day else day) {
      fee_on(reservation, day) == result.fee_today
    }
  }

  // Nobody is hurried: any later day does cost more.
  claim if result.last_cheap_day is some(last) {
    today <= last and every day: Date {
      if last < day { fee_on(reservation, day) > result.fee_today }
    }
  }

  // `fee_after` is what it costs to be one day late.
  claim (result.fee_after is none) == (result.last_cheap_day is none)
  claim if result.last_cheap_day is some(last) {
    last.plus_days(1) is some(next) and result.fee_after == fee_on(reservation, next)
  }

  fee_today = fee_on(reservation, today)
  rise = next_rise(reservation, today)
    else return Advice { fee_today, last_cheap_day: none, fee_after: none }
  Advice { fee_today, last_cheap_day: day_before(rise), fee_after: fee_on(reservation, rise) }
}

// Returns the first day on which the fee is higher than today's.
fn next_rise(reservation: Reservation, today: Date) -> Date? {
  fee_today = fee_on(reservation, today)
  if fee_today == reservation.price { return none }
  dearer = reservation.cancellation_fees.filter(step => step.fee > fee_today)
  dearer.min_by(step => step.from)?.from else reservation.starts_on
}

fn day_before(day: Date) -> Date { day.plus_days(-1) else panic("a fee only rises after today") }

// Releasing a slot early never costs more than waiting, or than the slot itself.
pub proof fn waiting_never_pays(reservation: Reservation, early: Date, late: Date) {
  require early <= late
  claim fee_on(reservation, early) <= fee_on(reservation, late) <= reservation.price
}
