// Works out how much more heat a phone can take.
//
// Work heats a core at once, but the case only later, so it isn't enough to look one interval
// ahead. The case's budget also counts the heat that's still on its way from the cores.
//
// That heat may still be arriving when the air gets warmer. So the budget can be given a
// `later_air`, and then leaves room for it too.
import ./sharing { Kind }
import ./thermal { Heat, Phone, Temperature }

// All the cores have one limit, since an idle core can get as hot as the one beside it.
pub data Limits { chip: Temperature, case: Temperature } where case <= chip

pub fn Limits.allows(self, ceiling: Temperature?) -> Bool { (ceiling else @case) <= @case }

// The work that leaves room for later air, in the order in which that's tried.
pub table Leavers | words: Str {
  no_work         | "no work"
  ordinary_work   | "ordinary work"
  background_work | "background work"
  all_work        | "all work"
}

table leaves_room(leavers: Leavers, kind: Kind) -> Bool {
  :all_work        | _                    => true
  :background_work | :urgent or :ordinary => true
  :ordinary_work   | :ordinary            => true
  _                | _                    => false
}

// The warmest air that's still to come, and who leaves room for it.
pub data Outlook { air: Temperature? = none, leavers: Leavers = :no_work }

pub fn Outlook.air_for(self, kind: Kind) -> Temperature? {
  claim if kind is :foreground and @leavers is not :all_work { result is none }

  if leaves_room(@leavers, kind) { @air } else { none }
}

pub fn is_within(phone: Phone, limits: Limits) -> Bool {
  // This compares heat, so that not even a fraction of a millikelvin gets past.
  claim result
    == (phone.case().heat <= phone.case().capacity * limits.case
      and every body in phone.bodies { body.heat <= body.capacity * limits.chip })

  phone.case().heat_above(limits.case) == 0
    and phone.bodies.all(body => body.heat_above(limits.chip) == 0)
}

// The phone is within its limits, and will stay there for as long as it's left idle, even if
// the air gets as warm as `later_air`.
pub spec fn is_safe(phone: Phone, limits: Limits, later_air: Temperature?) -> Bool {
  phone.total_above(limits.chip) == 0 and any level: Temperature {
    phone.air <= level and (later_air else 0) <= level and spare_above(phone, limits, level) >= 0
  }
}

// The case is no warmer than the ceiling, and all the heat that's on its way can't make it so.
pub spec fn is_under(phone: Phone, ceiling: Temperature) -> Bool {
  phone.case().heat <= phone.case().capacity * ceiling and any level: Temperature {
    phone.air <= level and phone.total_above(level) <= phone.case().capacity * (ceiling - level)
  }
}

// What the case could still take if it were at `level`, and then got all the heat above that.
spec fn spare_above(phone: Phone, limits: Limits, level: Temperature) -> Int {
  phone.case().capacity * (limits.case - level) - phone.total_above(level)
}

// The heat that a core can take before it reaches the chip's limit.
pub fn headroom(phone: Phone, limits: Limits, core: Size) -> Heat {
  require core < phone.core_count()

  body = phone.bodies[core]
  max(body.capacity * limits.chip - body.heat, 0)
}

// The heat that all the tasks together may add, without the case ever passing its limit.
pub fn allowance(phone: Phone, limits: Limits, later_air: Temperature? = none) -> Heat {
  claim result
    == if is_within(phone, limits) {
      own = case_level(phone, limits)
      later = max(own, later_air else own)
      max(min(spare_above(phone, limits, own), spare_above(phone, limits, later)), 0)
    } else {
      0
    }

  if not is_within(phone, limits) { return 0 }
  level = case_level(phone, limits)
  allowed = allowance_from(phone, limits, level)
  if later_air is some(air) and air > level {
    min(allowed, allowance_from(phone, limits, air))
  } else {
    allowed
  }
}

fn allowance_from(phone: Phone, limits: Limits, level: Temperature) -> Heat {
  claim result == max(spare_above(phone, limits, level), 0)

  on_its_way = phone.bodies.sum(body => body.heat_above(level))
  max(phone.case().capacity * (limits.case - level) - on_its_way, 0)
}

// The part of the foreground's allowance that a kind of work may not use. What's kept for later air
// counts toward what's kept for a ceiling.
pub fn kept_back(
  kind: Kind,
  phone: Phone,
  limits: Limits,
  ceiling: Temperature?,
  outlook: Outlook,
) -> Heat {
  proved require limits.allows(ceiling)
  claim allowance(phone, limits, outlook.air_for(:foreground)) - result
    == if kind is :ordinary and ceiling is some(level) {
      min(
        allowance(phone, limits, outlook.air_for(kind)),
        allowance(phone, limits) - phone.case().capacity * (limits.case - level),
      )
    } else {
      allowance(phone, limits, outlook.air_for(kind))
    }

  max(
    kept_for_air(kind, phone, limits, outlook),
    kept_for_ceiling(kind, phone, limits, ceiling, outlook),
  )
}

// The room that a kind leaves for later air, unless that's already out of the foreground's
// allowance.
fn kept_for_air(kind: Kind, phone: Phone, limits: Limits, outlook: Outlook) -> Int {
  if leaves_room(outlook.leavers, :foreground) { return 0 }
  room_for(outlook.air_for(kind), phone, limits)
}

// Ordinary work may not use the heat that would warm the case from the ceiling to its limit. Any
// room that the foreground leaves is part of that heat, and is already out of its allowance.
fn kept_for_ceiling(
  kind: Kind,
  phone: Phone,
  limits: Limits,
  ceiling: Temperature?,
  outlook: Outlook,
) -> Int {
  (:ordinary, some(level)) = (kind, ceiling) else return 0
  above_ceiling = phone.case().capacity * (limits.case - level)
  max(above_ceiling - room_for(outlook.air_for(:foreground), phone, limits), 0)
}

// How much smaller the allowance is if it leaves room for this air.
fn room_for(later_air: Temperature?, phone: Phone, limits: Limits) -> Int {
  if later_air is none { return 0 }
  allowance(phone, limits) - allowance(phone, limits, later_air)
}

// Any level from the air's up would be safe to count from, and the case's own wastes least.
fn case_level(phone: Phone, limits: Limits) -> Temperature {
  max(phone.air, min(phone.case().temperature(), limits.case))
}

pub proof fn safe_is_within(phone: Phone, limits: Limits, later_air: Temperature?) {
  claim if is_safe(phone, limits, later_air) { is_within(phone, limits) }
}

// Nothing, not even a core or the air, is warmer than the case may be.
pub spec fn is_cool(phone: Phone, limits: Limits) -> Bool {
  phone.air <= limits.case
    and every body in phone.bodies { body.heat <= body.capacity * limits.case }
}

pub fn starts_cool(phone: Phone, limits: Limits) -> Bool {
  claim result == is_cool(phone, limits)

  phone.air <= limits.case and phone.bodies.all(body => body.heat_above(limits.case) == 0)
}

pub proof fn cool_is_safe(phone: Phone, limits: Limits) {
  claim if is_cool(phone, limits) { is_safe(phone, limits, limits.case) }
}

pub proof fn cooling_is_safe(before: Phone, after: Phone, limits: Limits, later_air: Temperature?) {
  require after.is_built_like(before)
  require every level: Temperature {
    if level >= before.air { after.total_above(level) <= before.total_above(level) }
  }

  claim if is_safe(before, limits, later_air) { is_safe(after, limits, later_air) }
}

pub proof fn spending_is_safe(
  before: Phone,
  after: Phone,
  limits: Limits,
  later_air: Temperature?,
  added: Int,
) {
  require after.is_built_like(before) and 0 < added <= allowance(before, limits, later_air)
  require if before.total_above(limits.chip) == 0 { after.total_above(limits.chip) == 0 }
  require every level: Temperature {
    after.total_above(level) <= before.total_above(level) + added
  }

  claim is_safe(after, limits, later_air)

  // The level that the allowance was counted from still has nothing overdrawn.
  prove spare_above(after, limits, max(case_level(before, limits), later_air else 0)) >= 0
}

pub proof fn keeping_back_stays_under(
  before: Phone,
  after: Phone,
  limits: Limits,
  ceiling: Temperature,
  added: Int,
) {
  require after.is_built_like(before) and limits.allows(ceiling)
  require 0 < added <= allowance(before, limits) - before.case().capacity * (limits.case - ceiling)
  require every level: Temperature {
    after.total_above(level) <= before.total_above(level) + added
  }

  claim is_under(after, ceiling)
}
