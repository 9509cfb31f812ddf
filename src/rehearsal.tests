// The harness of the audited tests. It plays each event in a valley, tells the auditor of it, and
// writes it down as a line of a scenario.
import ./audit { Audit }
import ./message { Label, Message }
import ./radio { Window }
import ./valley { Valley }

pub type Rehearsal {
  pub readonly valley: Valley,
  pub readonly books: Audit,
  pub readonly scenario_text: Text,
  pub readonly day: Int = 0,
}

pub fn Rehearsal.new(farms: [Text], carriers: [Text], depots: [Text], rate: Int) -> Rehearsal {
  var scenario_text = "farms {farms.join(" ")}\ncarriers {carriers.join(" ")}\nrate {rate}\n"
  for depot in depots { scenario_text.add("depots {depot}\n") }

  Rehearsal {
    valley: Valley.new(farms, carriers, depots, rate),
    books: Audit.new(carriers, depots, rate),
    scenario_text,
  }
}

pub fn Rehearsal.start_day(edit self, day: Int) {
  @scenario_text.add("day {day}\n")
  @day = day
}

pub fn Rehearsal.post(edit self, note: Message) {
  Label { name, from, to, priority, is_express, size, .. } = note.label
  mark = if is_express { "express" } else { "" }
  @scenario_text.add("send {name} from {from} to {to} {priority.name} {mark} size {size}\n")
  @valley.post(note)
  @books.post(note)
}

pub fn Rehearsal.serve(edit self, carrier: Str, farms: [Text]) {
  @scenario_text.add("serves {carrier} {farms.join(" ")}\n")
  @valley.serve(carrier, farms)
  @books.serve(carrier, farms)
}

// The auditor checks each frame of the contact, and then what every node holds.
pub fn Rehearsal.pass(edit self, carrier: Str, stop: Str, window: Window) {
  drop = if window.drop_at is some(at) { " drop {at}s" } else { "" }
  @scenario_text.add("round {carrier}\npass {stop} {window.seconds}s{drop}\n")
  transcript = if @valley.farms.has(stop) {
    @valley.pass_farm(@day, carrier, stop, window)
  } else {
    @valley.pass_depot(@day, carrier, stop, window)
  }

  @books.hear(transcript, @day, carrier, stop, window)
  @books.check_state(@valley)
}
