import ./helpers { celsius }
import ./simulation { Simulation }

const sample = """
  \{
    "duration_s": 60, "interval_ms": 50, "air_c": -5,
    "case": \{"limit_c": 43, "capacity_j_per_k": 20, "to_air_w_per_k": 0.15, "start_c": 30},
    "chip": \{
      "limit_c": 80.5,
      "cores": [
        \{"name": "big", "capacity_j_per_k": 0.3, "to_case_w_per_k": 0.06, "start_c": 50},
        \{"name": "little", "capacity_j_per_k": 0.1, "to_case_w_per_k": 0.04}
      ],
      "links": [\{"between": ["little", "big"], "w_per_k": 0.02}]
    },
    "tasks": [
      \{"name": "call", "class": "foreground", "power_w": 2.5, "load_percent": 70, "until_s": 45},
      \{"name": "backup", "class": "background", "power_w": 1, "start_s": 1.5, "work_s": 0.007}
    ]
  }
  """

fn complaint(from: Str, to: Str) -> Text {
  require sample.contains(from)

  _ = parse(sample.replace(from, to)) catch e { return e.message }
  "accepted"
}

test "every field is converted to the model's units" {
  expect parse(sample) == Scenario {
    phone: Phone {
      bodies: [
        Body.at(celsius(50), 300_000),
        Body.at(celsius(30), 100_000),
        Body.at(celsius(30), 20_000_000),
      ],
      links: [
        Link { a: 1, b: 0, conductance: 1000 },
        Link { a: 0, b: 2, conductance: 3000 },
        Link { a: 1, b: 2, conductance: 2000 },
      ],
      air: celsius(-5),
      to_air: 7500,
    },
    core_names: ["big", "little"],
    limits: Limits { chip: celsius(80) + 500, case: celsius(43) },
    interval: 50,
    duration: 60_000,
    tasks: [
      Task { name: "call", class: :foreground, power: 2_500_000, load: 70, until: 45_000 },
      Task { name: "backup", class: :background, power: 1_000_000, start: 1500, work: 7 },
    ],
  }
}

test "the case starts at the air's temperature, unless it says otherwise" {
  phone = parse(sample.replace(`, "start_c": 30`, "")).phone
  expect phone.case().temperature() == celsius(-5) and phone.bodies[1].temperature() == celsius(-5)
}

test "fields that contradict each other are refused" {
  expect complaint("80.5", "42.999") == "case.limit_c can't be above chip.limit_c"
  expect complaint("80.5", "43") == "accepted"
  expect complaint(`"name": "little"`, `"name": "big"`) == "two cores are named big"
  expect complaint("backup", "call") == "two tasks are named call"
  expect complaint(`["little"`, `["tiny"`) == "a link names tiny, which isn't a core"
  expect complaint(`["little"`, `["big"`) == "core big can't be linked to itself"
  expect complaint(`"until_s": 45`, `"until_s": 0`) == "task call: until_s must be after start_s"
  expect complaint(`"work_s": 0.007`, `"until_s": ` + each("1", "1.5"))
    == "task backup: until_s must be after start_s"
  expect complaint("0.007", "0") == "task backup: work_s must be more than 0"
  expect complaint("0.007", "9000000000000000") == "task backup: work_s is too large"
}

test "the case's ceiling may be any temperature up to its limit" {
  start = `"start_c": 30`
  expect parse(sample.replace(start, `"ceiling_c": 33.5`)).ceiling == celsius(33) + 500
  expect complaint(start, `"ceiling_c": ` + each("43", "-5", "-100")) == "accepted"
  expect complaint(start, `"ceiling_c": ` + each("43.001", "999"))
    == "case.ceiling_c can't be above case.limit_c"
  expect complaint(start, `"ceiling_c": -100.001`) == "case.ceiling_c can't be below -100"
}

test "a foreground task may have a ceiling, and with it a lead" {
  until = `"until_s": 45`
  for (fields, lead) in [("", 0), (`, "lead_s": 0`, 0), (`, "lead_s": 600.05`, 600_050)] {
    call = parse(sample.replace(until, `"ceiling_c": 43` + fields)).tasks[0]
    expect call.ceiling == celsius(43) and call.lead == lead
  }

  expect complaint(until, `"ceiling_c": ` + each("43.001", "999"))
    == "task call: ceiling_c can't be above case.limit_c"
  expect complaint(`"start_s": 1.5`, `"ceiling_c": 33`)
    == "task backup: ceiling_c is only for a foreground task"
  expect complaint(until, `"lead_s": ` + each("0", "1")) == "task call: lead_s needs a ceiling_c"

  with_lead = `"ceiling_c": 33, "lead_s": `
  expect complaint(until, with_lead + "-1") == "task call: lead_s can't be negative"
  expect complaint(until, with_lead + "1.01")
    == "task call: lead_s must be a whole number of 50 ms intervals"
  expect complaint(until, with_lead + "9000000000000000") == "task call: lead_s is too large"
}

test "a background task with work to finish may be due at any time after its start" {
  work = `"work_s": 0.007`
  with_due = work + `, "due_s": `
  expect parse(sample.replace(work, with_due + "1.55")).tasks[1].due == 1550
  expect complaint(work, `"until_s": 2, ` + with_due + "9000") == "accepted"

  expect complaint(`"until_s": 45`, with_due + "9")
    == "task call: due_s is only for a background task"
  expect complaint(work, `"due_s": 9`) == "task backup: due_s needs a work_s"
  expect complaint(work, with_due + each("1.5", "0", "-1"))
    == "task backup: due_s must be after start_s"
  expect complaint(work, with_due + "9.01")
    == "task backup: due_s must be a whole number of 50 ms intervals"
  expect complaint(work, with_due + "9000000000000000") == "task backup: due_s is too large"
}

fn with_air(changes: Str) -> Text { `"air_c": -5, "air_changes": [` + changes + "]" }

fn air_complaint(changes: Str) -> Text { complaint(`"air_c": -5`, with_air(changes)) }

fn change(at: Str, air: Str) -> Text { "\{\"at_s\": {at}, \"air_c\": {air}}" }

test "air changes are converted, and nothing else depends on them" {
  expect parse(sample.replace(`"air_c": -5`, with_air(""))) == parse(sample)

  changes = [change("0.05", "42.999"), change("60", "-100"), change("900", "-100")].join(", ")
  expect parse(sample.replace(`"air_c": -5`, with_air(changes))) == Scenario {
    ..parse(sample),
    air_changes: [
      AirChange { at: 50, air: celsius(43) - 1 },
      AirChange { at: 60_000, air: celsius(-100) },
      AirChange { at: 900_000, air: celsius(-100) },
    ],
  }
}

test "an air change's time is after the start and the one before, between two intervals" {
  expect air_complaint(change(each("0", "-1"), "20")) == "air_changes[0].at_s must be more than 0"
  expect air_complaint(change("90", "20") + ", " + change(each("90", "70", "1"), "20"))
    == "air_changes[1].at_s must be after the one before"
  expect air_complaint(change(each("1.01", "90.01"), "20"))
    == "air_changes[0].at_s must be a whole number of 50 ms intervals"
  expect air_complaint(change("9000000000000000", "20")) == "air_changes[0].at_s is too large"
}

test "an air change's air is below the case's limit, even if it never comes into force" {
  at = each("1", "90")
  expect air_complaint(change(at, each("43", "999")))
    == "air_changes[0].air_c must be below case.limit_c"
  expect air_complaint(change(at, "-100.001")) == "air_changes[0].air_c can't be below -100"
}

test "an air change has both its fields, and no other" {
  expect air_complaint(`{"at_s": 1}`) == "air_changes[0].air_c is needed"
  expect air_complaint(`{"air_c": 1}`) == "air_changes[0].at_s is needed"
  expect air_complaint(`{"at_s": 1, "air_c": 1, "wind": 3}`)
    == `air_changes[0] can't have a field named "wind"`
  expect air_complaint(`{"at_s": 1, "air_c": 1, "place": "yard"}`)
    == `air_changes[0] can't have a field named "place"`
  expect air_complaint(`{"at_s": 1, "air_c": 1, "at_s": 2}`) != "accepted"
  expect air_complaint(change(each("null", "0.0001", `"x"`), "1")).contains("air_changes[0].at_s")
  expect air_complaint(change("1", each("null", "0.0001", `"x"`))).contains("air_changes[0].air_c")
}

test "nothing starts or stops inside an interval" {
  whole = "must be a whole number of 50 ms intervals"
  expect complaint("60,", "60.01,") == "duration_s {whole}"
  expect complaint("1.5", "1.51") == "task backup: start_s {whole}"
  expect complaint("45", "45.001") == "task call: until_s {whole}"
}

test "an interval that's too long for a link is refused, with the longest that would do" {
  expect complaint("0.02", "1") == "accepted"
  expect complaint("0.02", "1.001")
    == "the link between little and big carries heat so fast that interval_ms must be at most 49"
  expect complaint("0.06", "151")
    == "the link from big to the case carries heat too fast to simulate in ticks of 1 ms"
  expect complaint("0.15", "1000")
    == "the link from the case to the air carries heat so fast that interval_ms must be at most 10"
}

test "a link is held to the smaller of its ends, whichever that is" {
  // At 1 W/K, a 50 ms interval carries half of the little core's 0.1 J/K.
  big_first = `["big", "little"], "w_per_k": `
  link = `["little", "big"], "w_per_k": 0.02`
  too_fast = "carries heat so fast that interval_ms must be at most"
  expect complaint(link, big_first + "1") == "accepted"
  expect complaint(link, big_first + "1.001") == "the link between big and little {too_fast} 49"
  expect complaint(link, big_first + "3") == "the link between big and little {too_fast} 16"

  expect complaint("0.04", "1") == "accepted"
  expect complaint("0.04", "1.001") == "the link from little to the case {too_fast} 49"

  // The case can be the smaller end, too.
  case = `20, "to_air_w_per_k": 0.15`
  expect complaint(case, `0.006, "to_air_w_per_k": 0.06`) == "accepted"
  expect complaint(case, `0.005999, "to_air_w_per_k": 0`)
    == "the link from big to the case {too_fast} 49"
  expect complaint(case, `0.006, "to_air_w_per_k": 0.061`)
    == "the link from the case to the air {too_fast} 49"
}

test "a field that's misspelled, out of range or too precise is named" {
  expect complaint("load_percent", "load").contains("Did you mean load_percent?")
  expect complaint("70", each("0", "101")).contains("tasks[0].load_percent")
  expect complaint("2.5", each("0", "-1", "100.1", "0.0000001")).contains("tasks[0].power_w")
  expect complaint("foreground", "urgent").contains("tasks[0].class")
  expect complaint("call", each("", " ", `a\nb`, `\u001b[31m`)).contains("tasks[0].name")
}

test "each number is accepted up to the end of its range, and no further" {
  for (from, last, beyond, field) in [
    ("-5", "-100", "-100.001", "air_c"),
    ("80.5", "200", "200.001", "chip.limit_c"),
    ("20,", "10000,", "10000.000001,", "case.capacity_j_per_k"),
    ("0.15", "0", "-0.001", "case.to_air_w_per_k"),
    ("2.5", "100", "100.000001", "tasks[0].power_w"),
    ("60,", "0,", "-0.05,", "duration_s"),
    (`_ms": 50`, `_ms": 1`, `_ms": 0`, "interval_ms"),
  ] {
    expect complaint(from, last) == "accepted"
    expect complaint(from, beyond).contains(field)
  }
}

test "a conductance can be up to 1,000 W/K" {
  case = `20, "to_air_w_per_k": 0.15`
  expect complaint(case, `100, "to_air_w_per_k": 1000`) == "accepted"
  expect complaint(case, `999, "to_air_w_per_k": 1000.001`).contains("case.to_air_w_per_k")
}

test "a chip can have up to 16 cores" {
  core = `{"name": "N", "capacity_j_per_k": 1, "to_case_w_per_k": 0},`
  more = List.filled_by(15, at => core.replace("N", "{at}"))
  expect complaint(`"cores": [`, `"cores": [` + more[..14].join("")) == "accepted"
  expect complaint(`"cores": [`, `"cores": [` + more.join("")).contains("chip.cores")
}

test "a damaged file is refused, or else it runs" (position: u16, new_byte: u8?) {
  var input = copy sample.bytes
  at = Int(position) % input.size
  if new_byte is some(byte) { input[at] = byte } else { _ = input.remove(at) }
  scenario = parse(input) catch _ { return }
  var simulation = Simulation(scenario)
  for _ in 0..50 { simulation.step() }
}
