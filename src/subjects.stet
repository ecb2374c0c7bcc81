// The endpoints by which engineers list the joins that reports may follow.
import error
import json { Json }
import sql { Row }
import xxh
import server/db { Page, Tx }
import server/http
import server/owned
import server/row
import server/verbs { Verbs }
import ./access { Analyst, Engineer, Identity }
import ./confirming
import ./refusals
import ./relationships { Loaded }
import ./scope { Subject }
import ./warehouse { Name, checked_name }

const max_subjects = 1_000

pub fn add_routes(edit router: http.Router<Identity>) {
  router.read("GET /subjects", list_subjects)
  router.query("GET /subjects/:name", show_subject)
  router.change("DELETE /subjects/:name", delete_subject)

  // 2,000 steps with the longest names take over 3 MB, if every character is escaped.
  router.with(http.Options { max_body: 4 << 20 }, group => {
    group.change("PUT /subjects/:name", put_subject)
  })
}

// `from` is the table that the step leaves.
data NamedStep { relationship: Name, from: Name }
NamedStep is Json
NamedStep is Row { from as "leaves" }

fn steps_of(edit tx: Tx, analyst: Analyst, name: Str) -> List<NamedStep> {
  tx.all<NamedStep>("""
    select relationship.name as relationship,
      case when subject_step.is_forward then relationship.from_table else relationship.to_table end
        as leaves
    from {access.readable_subject_steps(analyst)}
      join {access.readable_relationships(analyst)} on relationship.id = subject_step.relationship_id
    where subject_step.subject_id
      = (select subject.id from {access.readable_subjects(analyst)} where subject.name = {name})
    order by subject_step.place
    """)
}

pub fn load(edit tx: Tx, analyst: Analyst, loaded: Loaded, name: Name) -> Subject? {
  rows = access.readable_subjects(analyst)
  stored_id = try tx.one<Int>("select newest_relationship_id from {rows} where name = {name}")

  network = loaded.network
  named = Set.of(steps_of(edit tx, analyst, name))
  steps = network.exits.flat_map(exits => exits.filter(step => {
    named.has(NamedStep { relationship: network.name_of(step), from: network.tables[step.from] })
  }))

  Subject {
    name,
    steps: Set.of(steps),
    confirmed: confirming.confirmation_at(stored_id, loaded.ids),
  }
}

data Listed is Json, Row { name: Name }

fn list_subjects(analyst: Analyst, paging: owned.Wanted<100>) -> Page<Listed> {
  db.page<Listed>(access.readable_subjects(analyst), "name", paging.page())
}

// A subject's own row. `revision` counts the saves that have changed its steps, or their order.
data Stamp is Row { id: Int, revision: Int, newest_relationship_id: Int }

data NamedSubject is Json { name: Name, steps: List<NamedStep> }

data Saved { stamp: Stamp, subject: NamedSubject }

fn find(edit tx: Tx, analyst: Analyst, name: Name) -> Saved? {
  rows = access.readable_subjects(analyst)
  stamp = try tx.one<Stamp>("select * from {rows} where name = {name}")
  Saved { stamp, subject: NamedSubject { name, steps: steps_of(edit tx, analyst, name) } }
}

// The stamp keeps a tag from coming back when the steps do. The checksum is for steps that an older
// build has saved, since that counts no revisions.
fn Saved.version(self) -> http.Version {
  http.Version { tag: "{@stamp.id}-{@stamp.revision}-{xxh.xxh64(json.encode(@subject.steps))}" }
}

// Fails with 412 if the request's If-Match is for some other version.
fn check_version(request: http.Request, current: Saved?) {
  if request.check_preconditions(current.map(saved => saved.version())) is :precondition_failed {
    fail error.new(
      412,
      "the subject isn't as you last read it, so read it again",
      code: "subject_changed",
    )
  }
}

fn Saved.response(self) -> http.Response {
  http.json(200, json.encode(@subject)).header("etag", @version().etag())
}

fn show_subject(analyst: Analyst, edit tx: Tx, name: Name) -> http.Response {
  error.found(find(edit tx, analyst, name)).response()
}

type Steps = List<NamedStep> where 1 <= it.size <= 2_000, "must have 1 to 2000 steps"
data Definition is Json { steps: Steps, confirm: Bool = false }

fn put_subject(
  engineer: Engineer,
  edit tx: Tx,
  request: http.Request,
  name: Str,
  new: Definition,
) -> http.Response {
  wanted = NamedSubject { name: checked_name(name), steps: new.steps }
  current = find(edit tx, engineer.caller, wanted.name)
  check_version(request, current)
  step_rows = checked_steps(edit tx, engineer.caller, wanted.steps)
  if current is none {
    others = access.readable_subjects(engineer.caller)
    refusals.check_room(edit tx, others, max_subjects, "subjects")
  }

  stamp = save_stamp(edit tx, engineer, current, wanted, new.confirm)
  replace_steps(edit tx, engineer, stamp.id, step_rows)
  Saved { stamp, subject: wanted }.response()
}

data StepRow { relationship_id: Int, is_forward: Bool }
data Ends is Row { id: Int, name: Name, from_table: Name, to_table: Name }

// Fails with 422 at the first step that isn't registered, or that repeats an earlier one.
fn checked_steps(edit tx: Tx, analyst: Analyst, steps: [NamedStep]) -> List<StepRow> {
  registered = steps_along(edit tx, analyst, steps.map(step => step.relationship))
  var seen = Set<NamedStep>(), step_rows = List<StepRow>()
  for at, step in steps {
    if registered.get(step) is some(step_row) and not seen.has(step) {
      seen.add(step)
      step_rows.push(step_row)
    } else {
      fail refusals.bad_field(
        "steps[{at}]",
        "has to leave one end of a registered relationship, and repeat no other step",
        code: "not_a_step",
      )
    }
  }

  step_rows
}

// Returns both steps along each of these relationships that's registered.
fn steps_along(edit tx: Tx, analyst: Analyst, names: [Name]) -> Map<NamedStep, StepRow> {
  found = tx.all<Ends>("""
    select id, name, from_table, to_table from {access.readable_relationships(analyst)}
    where name = any({names})
    """)

  var steps = Map<NamedStep, StepRow>()
  for ends in found {
    for (from, is_forward) in [(ends.from_table, true), (ends.to_table, false)] {
      step = NamedStep { relationship: ends.name, from }
      steps[step] = StepRow { relationship_id: ends.id, is_forward }
    }
  }

  steps
}

// Another order of the same steps is a new revision, but confirms nothing.
fn save_stamp(
  edit tx: Tx,
  engineer: Engineer,
  current: Saved?,
  wanted: NamedSubject,
  confirm: Bool,
) -> Stamp {
  revision = match current {
    some(saved) if saved.subject.steps == wanted.steps => saved.stamp.revision
    some(saved) => saved.stamp.revision + 1
    none => 0
  }

  newest_id = if current is some(saved)
      and confirming.is_repeat(Set.of(saved.subject.steps), Set.of(wanted.steps), confirm) {
    saved.stamp.newest_relationship_id
  } else {
    confirming.newest_id(edit tx, engineer.caller)
  }

  row.required(tx.execute_one<Stamp>("""
    insert into {access.writable_subjects(engineer)} (name, revision, newest_relationship_id)
    values ({wanted.name}, {revision}, {newest_id})
    on conflict (name) do update set
      revision = excluded.revision,
      newest_relationship_id = excluded.newest_relationship_id
    returning *
    """))
}

fn replace_steps(edit tx: Tx, engineer: Engineer, subject_id: Int, steps: [StepRow]) {
  rows = access.writable_subject_steps(engineer)
  tx.execute("delete from {rows} where subject_id = {subject_id}")
  tx.execute("""
    insert into {rows} (subject_id, relationship_id, is_forward, place)
    select {subject_id}, step.relationship_id, step.is_forward, step.place
    from unnest(
      {steps.map(step => step.relationship_id)}::bigint[],
      {steps.map(step => step.is_forward)}::boolean[])
      with ordinality step (relationship_id, is_forward, place)
    """)
}

fn delete_subject(engineer: Engineer, edit tx: Tx, request: http.Request, name: Name) {
  check_version(request, find(edit tx, engineer.caller, name))
  tx.must_change("delete from {access.writable_subjects(engineer)} where name = {name}")
}
