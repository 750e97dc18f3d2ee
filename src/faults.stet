// What keeps a component from running.
import json { Json }
import ./state { Component }

pub type Fault =
  | not_inspected
  | failed_inspection
  | overdue_by_days
  | overdue_by_cycles
  | inspected_in_future  // The clock has been set back, so the inspection's age isn't known.

pub Fault is Json

pub fn faults_of(component: Component, now: Moment) -> List<Fault> {
  claim every fault: Fault { result.has(fault) == has_fault(component, now, fault) }
  claim result.is_empty() == is_fit_to_run(component, now)

  last = component.last_inspection else return [:not_inspected]
  var faults = List<Fault>()
  if last.outcome is :failed { faults.push(:failed_inspection) }
  if now - last.at >= 24h * component.intervals.days { faults.push(:overdue_by_days) }
  if last.cycles_since >= component.intervals.cycles { faults.push(:overdue_by_cycles) }
  if now < last.at { faults.push(:inspected_in_future) }
  faults
}

pub spec fn has_fault(component: Component, now: Moment, fault: Fault) -> Bool {
  last = component.last_inspection else return fault is :not_inspected
  match fault {
    :not_inspected => false
    :failed_inspection => last.outcome is :failed
    :overdue_by_days => whole_days(last.at, now) >= component.intervals.days
    :overdue_by_cycles => last.cycles_since >= component.intervals.cycles
    :inspected_in_future => last.at > now
  }
}

// What a rider relies on: the component passed an inspection that has really happened, and is
// within both intervals even after one more trip.
pub spec fn is_fit_to_run(component: Component, now: Moment) -> Bool {
  component.last_inspection is some(last)
    and last.outcome is :passed
    and last.at <= now
    and whole_days(last.at, now) < component.intervals.days
    and last.cycles_since + 1 <= component.intervals.cycles
}

spec fn whole_days(from: Moment, to: Moment) -> Int {
  (to.micros() - from.micros()) / 86_400_000_000
}
