// What's kept of an interval besides the ledger: the tasks' progress, the energy and the peaks.
part of simulation

pub data Progress {
  core: Core? = none,  // Where it last worked.
  moves: Size = 0,
  finished: Size? = none,  // The end of the interval in which it did the last of its work.
}

// The nanojoules that each class has used.
pub data Energy { foreground: i128 = 0, background: i128 = 0 }

pub fn Energy.of(self, class: Class) -> i128 {
  if class is :foreground { @foreground } else { @background }
}

fn Energy.add(edit self, runs: Runs) {
  @foreground += energy_of(runs.foreground)
  @background += energy_of(runs.urgent) + energy_of(runs.ordinary)
}

fn energy_of(runs: [Run]) -> Int { runs.sum(run => run.work * run.power) }

fn raise_peaks(edit peaks: [Heat], phone: Phone) {
  for at, body in phone.bodies { peaks[at] = max(peaks[at], body.heat) }
}

// The ledger already has the runs' work.
fn note_progress(edit progress: [Progress], runs: Runs, tasks: [Task], ledger: Ledger) {
  proved require tasks.size == progress.size and ledger.tasks.size == progress.size
  proved require are_all_apart(runs, ledger)
    and every kind: Kind { are_in_order(runs.of(kind), tasks) }
  claim progress.size == (old progress).size
  claim every run in runs.all() { run.work == 0 or progress[run.task].core == run.core }
  claim every at, noted in progress {
    is_done = work_of(at, runs.all()) > 0 and tasks[at].work == ledger.tasks[at].work
    noted.finished == if is_done { ledger.elapsed } else { (old progress)[at].finished }
  }

  note_work(edit progress, runs.foreground, tasks, ledger)
  note_work(edit progress, runs.urgent, tasks, ledger)
  note_work(edit progress, runs.ordinary, tasks, ledger)
}

fn note_work(edit progress: [Progress], runs: [Run], tasks: [Task], ledger: Ledger) {
  proved require are_in_order(runs, tasks) and every run in runs { run.task < progress.size }
  proved require tasks.size == progress.size and ledger.tasks.size == progress.size
  claim progress.size == (old progress).size
  claim every run in runs { run.work == 0 or progress[run.task].core == run.core }
  claim every at, noted in progress {
    is_done = work_of(at, runs) > 0 and tasks[at].work == ledger.tasks[at].work
    noted.finished == if is_done { ledger.elapsed } else { (old progress)[at].finished }
  }

  claim every at, noted in progress { work_of(at, runs) > 0 or noted == (old progress)[at] }

  for at, run in runs {
    invariant every task, noted in progress {
      is_done = work_of(task, runs[..at]) > 0 and tasks[task].work == ledger.tasks[task].work
      noted.finished == if is_done { ledger.elapsed } else { (old progress)[task].finished }
    }

    if run.work == 0 { continue }
    edit noted = progress[run.task]
    if noted.core is some(last) and last != run.core { noted.moves += 1 }
    noted.core = run.core
    if tasks[run.task].work == ledger.tasks[run.task].work { noted.finished = ledger.elapsed }
  }
}
