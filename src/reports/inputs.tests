// Scenario files for the tests that run the command. They share no type with the code that reads
// them. The phone defaults to the example's, and a field that's none is left out of the file.
import json { Json }

pub type Number = Decimal(3)
pub type Class = foreground | background

pub data Input is Json {
  duration_s: Number,
  interval_ms: Int? = none,
  air_c: Number = 28,
  air_changes: List<AirChange>? = none,
  case: Case = Case {},
  chip: Chip,
  tasks: List<Task> = [],
}

pub data AirChange { at_s: Number, air_c: Number }

pub data Case {
  limit_c: Number = 43,
  capacity_j_per_k: Number = 70,
  to_air_w_per_k: Number = 0.18,
  start_c: Number? = none,
  ceiling_c: Number? = none,
}

pub data Chip { limit_c: Number = 75, cores: List<Core>, links: List<Link> = [] }

pub data Core {
  name: Text,
  capacity_j_per_k: Number = 0.2,
  to_case_w_per_k: Number = 0.04,
  start_c: Number? = none,
}

pub data Link { between: [Text; 2], w_per_k: Number }

pub data Task {
  name: Text,
  class: Class,
  power_w: Number,
  load_percent: Int? = none,
  start_s: Number? = none,
  until_s: Number? = none,
  work_s: Number? = none,
  ceiling_c: Number? = none,
  lead_s: Number? = none,
  due_s: Number? = none,
}

pub fn Input.file(self) -> Text { json.encode(self) }

// Unlinked cores that are named cpu0, cpu1 and so on.
pub fn chip_of(cores: Size, capacity_j_per_k: Number = 0.2) -> Chip {
  Chip { cores: List.filled_by(cores, at => Core { name: "cpu{at}", capacity_j_per_k }) }
}

// The example's chip.
pub fn four_in_a_row() -> Chip {
  links = List.filled_by(3, at => Link { between: ["cpu{at}", "cpu{at + 1}"], w_per_k: 0.01 })
  Chip { ..chip_of(4), links }
}
