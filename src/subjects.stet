// The endpoints by which engineers list the joins that reports may follow.
import error
import json { Json }
import sql { Row }
import xxh
import server/db { Page, Tx }
import server/http
import server/owned
import server/row
import server/verbs { Verbs }
import ./access { Analyst, Engineer, Identity }
import ./confirming
import ./refusals
import ./relationships { Loaded }
import ./scope { Subject }
import ./warehouse { Name, checked_name }

const max_subjects = 1_000

pub fn add_routes(edit router: http.Router<Identity>) {
  router.read("GET /subjects", list_subjects)
  router.query("GET /subjects/:name", show_subject)
  router.change("DELETE /subjects/:name", delete_subject)

  // 2,000 steps with the longest names take over 3 MB, if every character is escaped.
  router.with(http.Options { max_body: 4 << 20 }, group => {
    group.change("PUT /subjects/:name", put_subject)
  })
}

// `from` is the table that the step leaves.
data NamedStep { relationship: Name, from: Name }
NamedStep is Json
NamedStep is Row { from as "leaves" }

fn steps_of(edit tx: Tx, analyst: Analyst, name: Str) -> List<NamedStep> {
  tx.all<NamedStep>("""
    select relationship.name as relationship,
      case when subject_step.is_forward then relationship.from_table else relationship.to_table end
        as leaves
    from {access.readable_subject_steps(analyst)}
      join {access.readable_relationships(analyst)} on relationship.id = subject_step.relationship_id
    where subject_step.subject_id
      = (select subject.id from {access.readable_subjects(analyst)} where subject.name = {name})
    order by subject_step.place
    """)
}

pub fn load(edit tx: Tx, analyst: Analyst, loaded: Loaded, name: Name) -> Subject? {
  rows = access.readable_subjects(analyst)
  stored_id = try tx.one<Int>("select newest_relationship_id from {rows} where name = {name}")

  network = loaded.network
  named = Set.of(steps_of(edit tx, analyst, name))
  steps = network.exits.flat_map(exits => exits.filter(step => {
    named.has(NamedStep { relationship: network.name_of(step), from: network.tables[step.from] })
  }))

  Subject {
    name,
    steps: Set.of(steps),
    confirmed: confirming.confirmation_at(stored_id, loaded.ids),
  }
}

data Listed is Json, Row { name: Name }

fn list_subjects(analyst: Analyst, paging: owned.Wanted<100>) -> Page<Listed> {
  db.page<Listed>(access.readable_subjects(analyst), "name", paging.page())
}

// `revision` counts the saves that have changed its steps, or their order.
data Stamp is Row { id: Int, revision: Int }

data Saved { stamp: Stamp, steps: List<NamedStep> }

fn find(edit tx: Tx, analyst: Analyst, name: Str) -> Saved? {
  rows = access.readable_subjects(analyst)
  stamp = try tx.one<Stamp>("select id, revision from {rows} where name = {name}")
  Saved { stamp, steps: steps_of(edit tx, analyst, name) }
}

// The stamp keeps a tag from coming back when the steps do. The checksum is for steps that an older
// build has saved, since that counts no revisions.
fn Saved.version(self) -> http.Version {
  http.Version { tag: "{@stamp.id}-{@stamp.revision}-{xxh.xxh64(json.encode(@steps))}" }
}

// Fails with 412 if the request's If-Match is for some other version.
fn check_version(request: http.Request, current: Saved?) {
  if request.check_preconditions(current.map(saved => saved.version())) is :precondition_failed {
    fail error.new(
      412,
      "the subject isn't as you last read it, so read it again",
      code: "subject_changed",
    )
  }
}

data Shown is Json { name: Name, steps: List<NamedStep> }

fn Saved.response(self, name: Name) -> http.Response {
  http.json(200, json.encode(Shown { name, steps: @steps })).header("etag", @version().etag())
}

fn show_subject(analyst: Analyst, edit tx: Tx, name: Name) -> http.Response {
  error.found(find(edit tx, analyst, name)).response(name)
}

type Steps = List<NamedStep> where 1 <= it.size <= 2_000, "must have 1 to 2000 steps"
data Definition is Json { steps: Steps, confirm: Bool = false }

data StoredStep { relationship_id: Int, is_forward: Bool }

fn put_subject(
  engineer: Engineer,
  edit tx: Tx,
  request: http.Request,
  name: Str,
  new: Definition,
) -> http.Response {
  good_name = checked_name(name)
  current = find(edit tx, engineer.caller, name)
  check_version(request, current)
  steps = checked_steps(edit tx, engineer.caller, new.steps)

  rows = access.writable_subjects(engineer)
  refusals.check_room(edit tx, rows.read_only().where("name <> {name}"), max_subjects, "subjects")

  // A script may send the same steps again, with nobody having looked at the newer routes.
  old_steps = current?.steps else []
  confirms = new.confirm or Set.of(new.steps) != Set.of(old_steps)
  newest_id = confirming.newest_id(edit tx, engineer.caller)
  stamp = row.required(tx.execute_one<Stamp>("""
    insert into {rows} (name, newest_relationship_id) values ({name}, {newest_id})
    on conflict (name) do update set
      newest_relationship_id
        = case when {confirms} then excluded.newest_relationship_id else subject.newest_relationship_id end,
      revision = subject.revision + {if new.steps == old_steps { 0 } else { 1 }}
    returning id, revision
    """))

  step_rows = access.writable_subject_steps(engineer)
  tx.execute("delete from {step_rows} where subject_id = {stamp.id}")
  tx.execute("""
    insert into {step_rows} (subject_id, relationship_id, is_forward, place)
    select {stamp.id}, step.relationship_id, step.is_forward, step.place
    from unnest(
      {steps.map(step => step.relationship_id)}::bigint[],
      {steps.map(step => step.is_forward)}::boolean[])
      with ordinality step (relationship_id, is_forward, place)
    """)
  Saved { stamp, steps: new.steps }.response(good_name)
}

data Ends is Row { id: Int, name: Name, from_table: Name, to_table: Name }

fn checked_steps(edit tx: Tx, analyst: Analyst, steps: [NamedStep]) -> List<StoredStep> {
  named = tx.all<Ends>("""
    select id, name, from_table, to_table from {access.readable_relationships(analyst)}
    where name = any({steps.map(step => step.relationship)})
    """)

  var unused = Map<NamedStep, StoredStep>()
  for ends in named {
    for (from, is_forward) in [(ends.from_table, true), (ends.to_table, false)] {
      unused[NamedStep { relationship: ends.name, from }] = StoredStep {
        relationship_id: ends.id,
        is_forward,
      }
    }
  }

  List.filled_by(steps.size, at => {
    unused.swap_remove(steps[at]) else fail refusals.bad_field(
      "steps[{at}]",
      "has to leave one end of a registered relationship, and repeat no other step",
      code: "not_a_step",
    )
  })
}

fn delete_subject(engineer: Engineer, edit tx: Tx, request: http.Request, name: Name) {
  check_version(request, find(edit tx, engineer.caller, name))
  tx.must_change("delete from {access.writable_subjects(engineer)} where name = {name}")
}
