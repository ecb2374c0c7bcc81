// Saving subjects. plans_in_subjects.tests asks questions in them.
import random
import sql
import tasks
import server/db
import server/scenarios { Reply, TestClient, kill, start }
import server/test_db
import ../main { with_server, with_upgraded_server }
import ../freight
import ../warehouse { Relationship }
import ./helpers {
  add_account, add_key, admin, confirming, is_refused, key_of, put_subject, put_table, relate,
  saved_rows, steps_json, subject_json, turned_around,
}
import ./warehouses {
  depots_choice, one_join, origin_alone, register_freight, register_origin,
  register_outdated_depots, register_regional_warehouse, save_regional_steps,
}

with main

test "a subject is saved as it's sent, replaced and deleted, and outlasts a restart" {
  with_server(() => {
    eve = add_account("eve", "engineer")
    register_freight(eve)
    expect put_subject(eve, "sales", ["shipments.payer", "shipments.driver"]).status() == 200
    steps = ["depots.location", "shipments.origin", "parcels.contents", "depots.origin"]
    expected = "\{\"name\":\"sales\",\"steps\":{steps_json(steps)}}"
    expect put_subject(eve, "sales", steps).body == expected
    expect put_subject(eve, "fleet", ["shipments.driver"]).status() == 200

    kill()
    start([])
    expect eve.get("/subjects/sales").body == expected
    first = eve.get("/subjects?limit=1")
    expect first.json_at("items") == `[{"name":"fleet"}]`
    expect eve.get("/subjects?after={first.text_at("next")}").json_at("items")
      == `[{"name":"sales"}]`

    expect eve.delete("/subjects/sales").status() == 204
    expect eve.delete("/subjects/sales").status() == 404
    expect eve.get("/subjects/sales").status() == 404
    expect eve.get("/subjects/fleet").json_at("steps") == steps_json(["shipments.driver"])
  })
}

test "a step that's repeated, unknown or from the wrong table is pointed out, and nothing is saved" {
  with_server(() => {
    register_freight(admin())
    _ = put_subject(admin(), "sales", ["shipments.payer"])
    before = saved_rows()
    for name in ["sales", "other"] {
      for wrong in ["shipments.origin", "shipments.unknown", "regions.origin", "pallets.origin"] {
        reply = put_subject(admin(), name, ["shipments.origin", wrong, "depots.location"])
        expect is_refused(reply, 422, "not_a_step") and reply.text_at("field") == "steps[1]"
      }

      expect put_subject(admin(), name, []).status() == 400
      expect put_subject(admin(), name, List<Str>.filled(2_001, "shipments.origin")).status() == 400
    }

    expect saved_rows() == before
  })
}

test "a relationship stays while any subject has it, and its marks can change" {
  with_server(() => {
    register_freight(admin())
    _ = put_subject(admin(), "sales", ["shipments.contents"])
    _ = put_subject(admin(), "loads", ["parcels.contents"])
    expect relate(admin(), Relationship { ..freight.contents(), cardinality: :one_to_one }).status()
      == 200

    expect admin().delete("/subjects/sales").status() == 204
    expect is_refused(admin().delete("/relationships/contents"), 409, "in_use")
    _ = put_subject(admin(), "loads", ["shipments.driver"])
    expect admin().delete("/relationships/contents").status() == 204
  })
}

fn save_and_delete(saver: TestClient) -> List<Int> {
  tasks.map_index(2, i => {
    if i == 0 {
      return put_subject(saver, "fleet", ["shipments.driver"]).status()
    }

    admin().delete("/relationships/driver").status()
  })
}

test "if one engineer saves a subject as another deletes its step, only one of them succeeds" {
  with_server(() => {
    eve = add_account("eve", "engineer")
    register_freight(eve)
    statuses = save_and_delete(eve)
    expect statuses == [200, 409] or statuses == [422, 204]
  })
}

test "if two engineers save a subject at once, it has all of one's steps and none of the other's" {
  set_time_limit(5m)
  versions = [["shipments.payer", "shipments.origin"], ["depots.location", "shipments.payer"]]
  with_server(() => {
    register_freight(admin())
    engineers = [add_account("eve", "engineer"), admin()]
    _ = put_subject(admin(), "sales", versions[0])
    simulate(() => {
      _ = tasks.map_index(2, i => put_subject(engineers[i], "sales", versions[i]))
    })

    saved = admin().get("/subjects/sales").json_at("steps")
    expect versions.any(steps => steps_json(steps) == saved)
  })
}

test "an analyst reads a subject but can't change it, and its relationships stay until it goes" {
  with_server(() => {
    (ann, eve) = (add_account("ann", "analyst"), add_account("eve", "engineer"))
    register_regional_warehouse()
    save_regional_steps("freight", ["shipments.shipment"])
    expect put_subject(ann, "freight", ["shipments.origin"]).status() == 403
    expect ann.delete("/subjects/freight").status() == 403
    expect is_refused(put_subject(eve, "freight", ["regions.origin"]), 422, "not_a_step")
    expect ann.get("/subjects/freight").int_at("steps.size") == 7
    expect ann.get("/subjects").json_at("items") == `[{"name":"freight"}]`

    expect is_refused(eve.delete("/relationships/destination"), 409, "in_use")
    expect eve.delete("/subjects/freight").status() == 204
    expect eve.delete("/relationships/destination").status() == 204
  })
}

// ## Saving a subject from an old copy

fn if_match(tag: Str, client: TestClient = admin()) -> TestClient {
  client.with_header("if-match", tag)
}

test "an old copy of a subject can't overwrite or delete a newer one" {
  with_server(() => {
    register_outdated_depots()
    add_key("shipments", "hub", "depots")
    (origin, hub, destination) = ("shipments.origin", "shipments.hub", "shipments.destination")
    _ = put_subject(admin(), "freight", [origin, hub])

    expect put_subject(if_match(`"stale"`), "freight", [origin]).status() == 412
    first = admin().get("/subjects/freight").header("etag")
    added = put_subject(if_match(first), "freight", [origin, hub, destination])
    second = added.header("etag")
    expect added.status() == 200 and second != first

    before = saved_rows()
    expect is_refused(put_subject(if_match(first), "freight", [origin]), 412, "subject_changed")
    expect is_refused(if_match(first).delete("/subjects/freight"), 412, "subject_changed")
    expect put_subject(if_match(first), "nothing", [origin]).status() == 412
    expect saved_rows() == before and admin().get("/subjects/freight").int_at("steps.size") == 3

    expect put_subject(if_match(second), "freight", [origin]).status() == 200
    expect put_subject(admin(), "freight", [origin]).status() == 200
  })
}

// The last of these is no subject at all.
const freight_versions: List<List<Text>> = [
  ["shipments.origin"],
  ["depots.origin"],
  ["shipments.origin", "shipments.destination"],
  ["shipments.destination", "shipments.origin"],
  [],
]

fn write_freight(client: TestClient, steps: [Text]) -> Reply {
  if steps.is_empty() { return client.delete("/subjects/freight") }
  put_subject(client, "freight", steps.map(step => step[..]))
}

fn has_freight(steps: [Text]) -> Bool {
  reply = admin().get("/subjects/freight")
  if steps.is_empty() { return reply.status() == 404 }
  reply.json_at("steps") == steps_json(steps.map(step => step[..]))
}

test "an ETag is good until the subject's steps next change, even if they change back" {
  var rng = random.new(each(1, 2, 3))
  with_server(() => {
    register_outdated_depots()
    var steps = freight_versions[0], change_count = 0, copies = List<(Text, Int)>()
    for _ in 0..60 {
      if not steps.is_empty() {
        copies.push((admin().get("/subjects/freight").header("etag"), change_count))
      }

      (tag, read_at) = copies[max(copies.size - 1 - rng.below(3), 0)]
      wanted = freight_versions[rng.below(freight_versions.size)]
      is_checked = rng.below(4) > 0
      reply = write_freight(if is_checked { if_match(tag) } else { admin() }, wanted)
      if is_checked and read_at != change_count {
        expect reply.status() == 412
      } else {
        if wanted.is_empty() {
          expect reply.status() == if steps.is_empty() { 404 } else { 204 }
        } else {
          expect reply.header("etag") == admin().get("/subjects/freight").header("etag")
        }

        if wanted != steps { change_count += 1 }
        steps = wanted
      }

      expect has_freight(steps)

      // This changes how a step is stored, and not the step.
      origin = key_of("shipments", "origin", "depots")
      _ = relate(admin(), if rng.below(2) == 0 { origin } else { turned_around(origin) })
    }
  })
}

test "of two writes that arrive at once with one ETag, only one is saved" {
  set_time_limit(5m)
  wanted = [freight_versions[2], freight_versions[each(1, 4)]]
  with_server(() => {
    register_outdated_depots()
    tag = admin().get("/subjects/freight").header("etag")
    writers = [if_match(tag, add_account("eve", "engineer")), if_match(tag)]
    simulate(only: [], () => {
      replies = tasks.map_index(2, i => write_freight(writers[i], wanted[i]))
      winner = if replies[0].status() == 412 { 1 } else { 0 }
      expect replies[winner].status() is 200 | 204 and replies[1 - winner].status() == 412
      expect has_freight(wanted[winner])
    })
  })
}

test "If-Match may be * or a list, and is refused if it's weak, blank or unquoted" {
  with_server(() => {
    register_outdated_depots()
    tag = admin().get("/subjects/freight").header("etag")
    for (header, status) in [
      ("*", 200),
      ("\"other\", {tag}", 200),
      ("W/{tag}", 412),
      (" ", 412),
      (tag.replace(`"`, ""), 412),
    ] {
      expect put_subject(if_match(header), "freight", ["shipments.origin"]).status() == status
    }

    expect put_subject(if_match("*"), "nothing", ["shipments.origin"]).status() == 412
  })
}

test "with If-None-Match: *, a subject is only saved if it's new" {
  with_server(() => {
    register_outdated_depots()
    careful = admin().with_header("if-none-match", "*")
    expect put_subject(careful, "freight", ["depots.origin"]).status() == 412
    expect put_subject(careful, "returns", ["depots.origin"]).status() == 200
  })
}

test "confirming leaves the ETag alone, and If-Match is checked before the steps" {
  with_server(() => {
    register_origin()
    tag = put_subject(admin(), "freight", ["shipments.origin"]).header("etag")
    confirmed = admin().put("/subjects/freight", confirming(subject_json(["shipments.origin"])))
    expect confirmed.header("etag") == tag

    unknown = ["shipments.unknown"]
    expect is_refused(put_subject(if_match(`"stale"`), "freight", unknown), 412, "subject_changed")
    expect is_refused(put_subject(if_match(tag), "freight", unknown), 422, "not_a_step")
  })
}

test "tables, relationships and choices have no ETag, and ignore If-Match" {
  with_server(() => {
    register_origin()
    stale = if_match(`"stale"`)
    for reply in [
      put_table(stale, "depots", ["id"]),
      relate(stale, key_of("shipments", "origin", "depots")),
      stale.put(depots_choice, origin_alone),
    ] {
      expect reply.status() == 200 and not reply.contains("etag")
    }
  })
}

test "a subject from before ETags has one, which changes if an older build saves other steps" {
  rows: Sql = """
    with subjects as (insert into subject values (1, 's', 1))
    insert into subject_step values (1, 1, true, 1)
    """
  with_upgraded_server(:before_etags, inserts: [one_join, rows], () => {
    tag = admin().get("/subjects/s").header("etag")
    expect put_subject(if_match(tag), "s", ["a.ab"]).header("etag") == tag

    with db.Pool = db.new_pool(), db.Db = test_db.of_scene() {
      db.transaction(tx => tx.execute(db.unchecked("update subject_step set is_forward = false")))
    }

    expect put_subject(if_match(tag), "s", ["a.ab"]).status() == 412
  })
}
