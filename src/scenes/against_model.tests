// Plays generated events on the server and on the model in model.tests, and compares each reply.
import json
import server/scenarios { close, remove_file, wait, write_file }
import ../beam { Outcome }
import ../model {
  Act, Age, ages, Edition, Edits, Form, Kind, Model, Pause, Reading, Say, Station, Typo,
}
import ./shop { BeamName, Outage, restart_after, saw, send, sign_in, with_server }

with scenarios

// ## Any mix of events

type Event =
  | say(Station, BeamName, Say)
  | work_properly(Station, BeamName, Form)  // Without this, few runs would get far into a job.
  | revise_properly(Station, BeamName, Edits, Pause)  // Nor would many revise one.
  | edit_file(BeamName, Edition)
  | put_file_back(BeamName)
  | hang_up(Station)
  | sign_in_again(Station)  // The old connection is left open.
  | crash
  | power_cut

type Events = List<Event> where it.size <= 24

// Edits the model's file, and writes the real one to match.
fn write_edition(beam: BeamName, edit model: Model, edition: Edition) {
  model.edit_file(edition)
  path = "jobs/{beam.name}.json"
  write_file(path, match model.file {
    :valid(plan) =>
      `{"datum":"` + plan.datum + `","operations":` + json.encode(plan.operations()) + "}"
    :missing | :invalid => "\{"
  })

  if edition is :missing { remove_file(path) }
}

fn line_for(say: Say, beam: Str, model: Model) -> Text {
  ticket = match say {
    // A line can't hold a negative ticket, and 0 was never issued either.
    :acknowledge(age)
      | :acknowledge_then_next(age)
      | :measure(age, _)
      | :mistype(age, _)
      | :report(age, _) => max(model.ticket(age), 0)
    else => 0
  }

  match say {
    :open => "OPEN {beam}"
    :close => "CLOSE {beam}"
    :next => "NEXT {beam}"
    :revise => "REVISE {beam}"
    :acknowledge(_) => "ACK {beam} {ticket}"
    :acknowledge_then_next(_) => "ACK {beam} {ticket} next"
    :measure(_, reading) => "MEASURE {beam} {ticket} {reading.written}"
    :mistype(_, typo) => "MEASURE {beam} {ticket} {typo.written}"
    :report(_, outcome) => "REPORT {beam} {ticket} {outcome.name}"
  }
}

// Sends a request to the server and to the model, and compares their replies.
fn compare_reply(connection: Str, station: Station, beam: BeamName, edit model: Model, say: Say) {
  reply = send(connection, line_for(say, beam.name, model))
  expect reply.starts_with(model.answer(station, say))

  // No saw is sent a cut that the file no longer has.
  if reply.starts_with("STEP ") and reply.contains(" op=cut ") {
    expect model.next_in_file() is some(:cut(cut))
      and reply.contains(" datum={cut.datum} at={cut.at_mm.text().without_trailing_zeros()} ")
  }
}

// A model of each beam, and each station's connection to the server, if it has one.
type Comparison { models: List<Model>, connections: List<Text?> = [none, none], sign_ins: Int = 0 }

fn Comparison.play(edit self, event: Event) {
  match event {
    :say(station, beam, say) => @perform(station, beam, [:say(say)])
    :work_properly(station, beam, form) => @perform(station, beam, form.acts())
    :revise_properly(station, beam, edits, pause) => @perform(station, beam, pause.acts(edits))
    :edit_file(beam, edition) => write_edition(beam, edit @models[Int(beam)], edition)
    :put_file_back(beam) => write_edition(beam, edit @models[Int(beam)], :edited([]))
    :hang_up(station) => {
      if @connections[Int(station)] is some(connection) { close(connection) }
      wait(1s)
      @drop(station)
    }
    :sign_in_again(station) => {
      @drop(station)
      _ = @connect(station)
    }
    :crash => @restart(:crash)
    :power_cut => @restart(:power_cut)
  }
}

fn Comparison.perform(edit self, station: Station, beam: BeamName, acts: [Act]) {
  connection = @connect(station)
  for act in acts {
    match act {
      :say(say) => compare_reply(connection, station, beam, edit @models[Int(beam)], say)
      :edit_file(edition) => write_edition(beam, edit @models[Int(beam)], edition)
    }
  }
}

// Returns the station's connection. If it has none, it signs in on a new one.
fn Comparison.connect(edit self, station: Station) -> Text {
  if @connections[Int(station)] is some(connection) { return connection }

  @sign_ins += 1
  connection = "connection {@sign_ins}"
  sign_in(connection, saw(station))
  @connections[Int(station)] = connection
  connection
}

// Forgets the station's connection, without closing it, and tells the models that it's gone.
fn Comparison.drop(edit self, station: Station) {
  @connections[Int(station)] = none
  for edit model in @models { model.drop(station) }
}

fn Comparison.restart(edit self, outage: Outage) {
  restart_after(outage)
  for station in Station.all { @drop(station) }
}

const write_both_files: List<Event> = [:put_file_back(:brace), :put_file_back(:post)]

// Each run ends with a power cut and a look at both beams, before and after their files are put
// back.
const last_look: List<Event> = [:power_cut, :say(:east, :brace, :open), :say(:west, :post, :open)]
  + write_both_files
  + [:work_properly(:east, :brace, :plain), :work_properly(:west, :post, :plain)]

// Plays these events on the server and on the model, and compares each reply.
fn compare_with_model(events: [Event], post_kinds: [Kind] = [:datum_flip, :cut]) {
  with_server(() => {
    models: List<Model> = [Model("brace", [:cut, :flip, :cut]), Model("post", post_kinds)]
    var comparison = Comparison { models }
    for event in write_both_files + events + last_look { comparison.play(event) }
  })
}

// This covers what the proofs take as given: that drops are noticed, that no two connections share
// a session, that a job file is read afresh, and that a restart brings back every beam as saved.
test "two stations on two beams agree with the model, through edits, drops and restarts" (
  events: Events,
) {
  compare_with_model(events)
}

// ## Each stage of a job

// A point in a job that begins with a datum flip. Each step in `since` has been released, every
// flip before the last of them is confirmed, and `left` is what became of that last one.
data Stage { since: Kinds, left: Left, following: Kind? }

type Kinds = List<Kind> where it.size <= 2  // So that an Age reaches every ticket.
type Left = outstanding | in_doubt | acknowledged | reported(Outcome)

// Has a station say these things at this stage, and then try to go on, perhaps after a crash.
fn compare_at(stage: Stage, says: [Say], is_crash: Bool) {
  var events = List<Event>()
  for _ in 0..=stage.since.size { events.push(:work_properly(:east, :post, :plain)) }
  events += match stage.left {
    :outstanding => []
    :in_doubt => [:hang_up(:east)] + about_post([:open])
    :acknowledged => about_post([:acknowledge(0), :measure(0, :longest)])
    :reported(outcome) => about_post([:report(0, outcome)])
  }

  events += about_post(says)
  if is_crash { events.push(:crash) }
  events += about_post([:open, :next, :report(0, :done), :next])

  var kinds = [Kind.datum_flip] + stage.since
  if stage.following is some(kind) { kinds.push(kind) }
  compare_with_model(events, kinds)
}

fn about_post(says: [Say]) -> List<Event> { says.map(say => Event.say(:east, :post, say)) }

test "at any stage of a job, a reading under each ticket does what the model says" (
  stage: Stage,
  reading: Reading,
  is_crash: Bool,
) {
  compare_at(stage, ages.map(age => Say.measure(age, reading)), is_crash)
}

test "at any stage of a job, a mistyped reading under each ticket does what the model says" (
  stage: Stage,
  typo: Typo,
  is_crash: Bool,
) {
  compare_at(stage, ages.map(age => Say.mistype(age, typo)), is_crash)
}

test "at any stage of a job, a report under any ticket does what the model says" (
  stage: Stage,
  reading: Reading,
  age: Age,
  outcome: Outcome,
  is_crash: Bool,
) {
  reports: List<Say> = [:report(age, outcome), :report(age, :spoiled), :report(age, outcome)]
  compare_at(stage, ages.map(flip_age => Say.measure(flip_age, reading)) + reports, is_crash)
}
