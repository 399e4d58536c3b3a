// What's left for urgent work is what the foreground didn't take.
part of kernel

// The runs ahead can leave only one time and headroom.
proof fn packable_in_what_is_left(
  ahead: [Run],
  runs: [Run],
  time: [Size; max_cores],
  phone: Phone,
  prediction: Phone,
  limits: Limits,
  interval: Ticks,
) {
  require is_heated_by(ahead, phone, prediction)
  require every core in 0..max_cores {
    spent_on(core, ahead, :time) + forgone_on(core, ahead) + time[core] == interval
  }

  spec headroom = headrooms(phone, limits)
  claim is_packable_after(ahead, runs, prediction, limits, interval)
    == can_be_packed(runs, phone.core_count(), time, headroom)

  prove is_left_by(ahead, time, headroom, prediction, limits, interval)
}

// The packing only looks at what the runs ask for.
pub proof fn packing_ignores_plans(
  ahead: [Run],
  runs: [Run],
  requests: [Run],
  phone: Phone,
  prediction: Phone,
  limits: Limits,
  interval: Ticks,
) {
  require are_planned(runs, requests, phone)
  claim is_packable(runs, prediction, limits, interval)
    == is_packable(requests, prediction, limits, interval)
  claim is_packable_after(ahead, runs, prediction, limits, interval)
    == is_packable_after(ahead, requests, prediction, limits, interval)
  claim has_surplus(runs) == has_surplus(requests)

  prove every time: [Size; max_cores] {
    every headroom: [Size; max_cores] {
      can_be_packed(runs, prediction.core_count(), time, headroom)
        == can_be_packed(requests, prediction.core_count(), time, headroom)
    }
  }
}
