import ./state { Intervals, LastInspection, Outcome }

const inspected_at = Moment.from_seconds(1_800_000_000)

fn faults_after(time: Duration, cycles: Size, outcome: Outcome = :passed) -> List<Fault> {
  wheel = Component {
    kind: "wheel",
    intervals: Intervals { days: 2, cycles: 100 },
    cycles: 5_000,
    last_inspection: LastInspection { id: "1", outcome, at: inspected_at, cycles_since: cycles },
  }

  faults_of(wheel, inspected_at + time)
}

expect faults_after(0s, 0) == []
expect faults_after(48h - 1ms, 99) == []
expect faults_after(48h, 99) == [:overdue_by_days]
expect faults_after(1h, 100) == [:overdue_by_cycles]
expect faults_after(-1ms, 0) == [:inspected_in_future]
expect faults_after(49h, 101, :failed) == [:failed_inspection, :overdue_by_days, :overdue_by_cycles]
