// Runs a scenario through the kernel, an interval at a time.
part simulation/rehearsal, simulation/requests, simulation/progress
part simulation/heat, simulation/losses, simulation/measures
part proofs/stages, proofs/sums, proofs/rules

import ./budget {
  Leavers, Outlook, allowance, cool_is_safe, is_cool, is_safe, is_under, is_within, kept_back,
  starts_cool,
}
import ./ceilings { Ceilings, ceilings_still_follow, in_force }
import ./crowding { none_is_kept_waiting }
import ./kernel {
  Outcome, are_crowded_by_heat, are_new, are_planned, gets_all_that_fits, is_paused, is_packable,
  is_packable_after, none_cools, none_waits, packing_ignores_plans, predicted, run_interval,
}
import ./ledger {
  Ledger, asked_by, cooling_of, forced_idle_on, time_on, waiting_of, work_of, work_on,
}
import ./roster { Roster, are_the_active, is_hotter, is_later, is_unended, roster_still_follows }
import ./scenario { Class, Scenario, Task }
import ./sharing { Core, Kind, Run, Runs, has_surplus, spent, spent_on }
import ./surplus { are_all_apart, are_all_counted, count_surpluses, has_any_run, has_run }
import ./thermal { Heat, Phone, Temperature }

pub type Simulation {
  pub readonly scenario: Scenario,
  pub readonly phone: Phone,  // In the latest interval's air.
  pub readonly ledger: Ledger,
  pub readonly progress: List<Progress>,      // For each task.
  pub readonly urgent_from: List<Size?>,      // When each task turned urgent.
  pub readonly peaks: List<Heat>,             // The most that each of the phone's bodies has held.
  pub readonly allowance: Heat = 0,           // In the latest interval.
  pub readonly ceiling: Temperature? = none,  // The one that counted in the latest interval.
  pub readonly leavers: Leavers,              // The work that leaves room for later air.
  pub readonly energy: Energy = Energy {},
  roster: Roster,
  ceilings: Ceilings,
  changes_made: Size = 0,  // To the air.
  later_airs: List<Temperature?>,

  // The latest interval's runs. They're kept so that the next one can use their memory.
  runs: Runs = Runs {},
}
  claim @changes_made <= @scenario.changes_by(@ledger.elapsed)
  claim @scenario.are_later_airs(@later_airs)
  claim @phone.is_built_like(@scenario.phone.in_air(@scenario.air_after(@changes_made)))
  claim @ledger.cores.size == @phone.core_count()
  claim @ledger.tasks.size == @scenario.tasks.size and @progress.size == @scenario.tasks.size
  claim @urgent_from.size == @scenario.tasks.size
  claim @roster.follows(@scenario.tasks, @ledger) and @ceilings.follows(@scenario.tasks, @ledger)

  // No task runs for longer than its work takes, and it has finished just when that's all done.
  claim every at, task in @scenario.tasks {
    done = @ledger.tasks[at].work
    done <= (task.work else done)
      and (@progress[at].finished is not none) == (done > 0 and done == task.work)
  }

  // A phone that starts cool never gets too hot. If the air changes and some work leaves no room
  // for that, `new` claims so instead.
  claim if (@leavers is :all_work or not @scenario.has_air_changes())
      and is_cool(@scenario.phone, @scenario.limits) {
        is_within(@phone, @scenario.limits)
          and is_safe(@phone, @scenario.limits, @later_airs[@changes_made])
      }

  claim @peaks.size == @phone.bodies.size
  claim @scenario.limits.allows(@ceiling)

fn start(take scenario: Scenario, leavers: Leavers) -> Simulation {
  claim result.leavers == leavers
  claim result.scenario == old scenario
    and result.phone == result.scenario.phone
    and result.ledger.elapsed == 0
  claim every at, peak in result.peaks { peak == result.phone.bodies[at].heat }
  claim every time in result.urgent_from { time is none }

  // A cool phone is safe, and each interval keeps it so.
  proof cool_is_safe(scenario.phone, scenario.limits)
  tasks = scenario.tasks
  Simulation {
    phone: scenario.phone,
    ledger: Ledger(scenario.phone.core_count(), tasks.size),
    progress: List.filled(tasks.size, Progress {}),
    urgent_from: List.filled(tasks.size, none),
    peaks: scenario.phone.bodies.map(body => body.heat),
    roster: Roster(tasks),
    ceilings: Ceilings(tasks),
    later_airs: scenario.later_airs(),
    leavers,
    scenario,
  }
}

// Runs the next interval. All the rules about an interval are claimed here, so they hold of the
// figures that the report gets. The stages claim only what their proof needs, in
// proofs/stages.stet's terms.
pub fn Simulation.step(edit self) {
  spec earlier = old @ledger
  spec prediction = predicted((old @phone).in_air((old @scenario).air_at(earlier.elapsed)))
  claim @scenario == old @scenario and @leavers == old @leavers
  claim @ledger.elapsed == earlier.elapsed + @scenario.interval

  // What's in force, as simulation/requests.stet and scenario.stet define it.
  claim @phone.air == @scenario.air_at(earlier.elapsed)
  claim is_lowest_ceiling(@ceiling, @scenario, earlier)
  claim every at, time in @urgent_from { time == urgency(at, @scenario, earlier, old @urgent_from) }

  // The rules for heat, in simulation/heat.stet.
  claim @heats_only_by_work(prediction, earlier)
  claim @works_only_within_limits(old @phone, earlier)
  claim @keeps_to_allowance(old @phone, prediction, earlier)
  claim @leaves_heat_kept_back(prediction, earlier)
  claim @tracks_peaks(old @peaks)

  // The rules for lost time, in simulation/losses.stet.
  claim @counts_whole_shares(prediction, earlier)
  claim @pauses_later_kinds(earlier)
  claim @cools_only_for_heat(prediction, earlier)
  claim @serves_held_tasks(prediction, earlier)
  claim @waits_only_if_full(earlier)
  claim @never_waits_for_heat(earlier)

  interval_number = @ledger.elapsed / @scenario.interval
  @follow_air()
  @prepare()
  outcome = @run_kernel(interval_number)
  raise_peaks(edit @peaks, @phone)
  @record(outcome)
  spec recorded = self
  @count_surpluses(outcome, interval_number)
  proof rules_hold(self, recorded, old self, outcome, prediction)
}

// Puts the phone in the air that's in force in the next interval.
fn Simulation.follow_air(edit self) {
  claim self == Simulation {
    ..old self,
    phone: (old @phone).in_air(@scenario.air_at(@ledger.elapsed)),
    changes_made: @scenario.changes_by(@ledger.elapsed),
  }

  @changes_made = @scenario.changes_by(@ledger.elapsed)
  @phone.air = @scenario.air_after(@changes_made)
}

// Works out what the kernel is to be told for the next interval.
fn Simulation.prepare(edit self) {
  claim self == Simulation {
    ..old self,
    roster: @roster,
    ceilings: @ceilings,
    ceiling: @ceiling,
    urgent_from: @urgent_from,
    runs: @runs,
  }

  claim @is_prepared() and @knows_what_is_in_force(old @urgent_from)

  @roster.update(@scenario.tasks, @ledger)
  @ceiling = lowest_ceiling(edit @ceilings, @scenario, @ledger)
  note_urgency(edit @urgent_from, @roster.active, @scenario, @ledger)
  gather(edit @runs, @roster.active, @scenario, @ledger, @progress, @urgent_from)
}

// Has the kernel serve the runs that were prepared, which heats the phone.
fn Simulation.run_kernel(edit self, interval_number: Size) -> Outcome {
  proved require @is_prepared()
  claim self == Simulation { ..old self, phone: @phone, runs: @runs, allowance: @allowance }
  claim @phone.is_built_like(old @phone)
  claim @has_requests(@ledger, @progress) and @fills_interval(result)
  claim @was_served(result, old @phone, predicted(old @phone))

  outcome = run_interval(
    edit @phone,
    @scenario.limits,
    @scenario.interval,
    interval_number,
    edit @runs.foreground,
    edit @runs.urgent,
    edit @runs.ordinary,
    @ceiling,
    @outlook(),
  )

  @allowance = outcome.allowance

  // In such a run, it's the kernel that keeps the phone safe in later air.
  prove if @leavers is :all_work or not @scenario.has_air_changes() {
    (old self).outlook().air_for(:foreground) == @later_airs[@changes_made]
  }

  proof serving_keeps_requests(@runs, @phone, old self, predicted(old @phone))
  outcome
}

fn Simulation.outlook(self) -> Outlook {
  Outlook { air: @later_airs[@changes_made], leavers: @leavers }
}

// Adds what the runs were given to the ledger, the tasks' progress and the energy.
fn Simulation.record(edit self, outcome: Outcome) {
  proved require @has_requests(@ledger, @progress) and @fills_interval(outcome)
  claim self == Simulation { ..old self, ledger: @ledger, progress: @progress, energy: @energy }
  claim @has_recorded(outcome, old @ledger) and are_all_apart(@runs, @ledger)

  proof runs_add_up(self)
  @ledger.record(@scenario.interval, @runs, outcome.leftover)
  note_progress(edit @progress, @runs, @scenario.tasks, @ledger)
  @energy.add(@runs)
  proof {
    roster_still_follows(@roster, @scenario.tasks, @ledger, old @ledger)
    ceilings_still_follow(@ceilings, @scenario.tasks, @ledger, old @ledger)
    regroup(@runs.all(), @scenario.tasks, @progress, @ledger, old @ledger)
  }
}

// Counts what nearly finished tasks lost in the latest interval, beyond what they asked for. It
// changes nothing but the ledger, and no work in that.
fn Simulation.count_surpluses(edit self, outcome: Outcome, interval_number: Size) {
  proved require are_all_apart(@runs, @ledger)
  claim self == Simulation { ..old self, ledger: @ledger }
  claim are_all_counted(@runs, outcome, @ledger, old @ledger)

  count_surpluses(edit @ledger, @runs, outcome, interval_number)
}
