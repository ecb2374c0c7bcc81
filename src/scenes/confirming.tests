// Which saves confirm a choice or a subject.
import server/scenarios { wait }
import ../main { with_server }
import ../warehouse { Name }
import ./helpers {
  add_account, add_key, admin, charges_by, confirming, has_decision, put_subject, routes_of,
  saved_rows, steps_json, subject_json, with_member,
}
import ./warehouses { depots_choice, origin_alone, register_outdated_depots }

with main

test "a repeated save confirms nothing, unless it says so" {
  with_server(() => {
    eve = add_account("eve", "engineer")
    register_outdated_depots()
    first = eve.get(depots_choice)
    wait(1h)

    reworded = eve.put(depots_choice, `{"relationships":["origin"],"reason":"Nightly"}`)
    expect put_subject(eve, "freight", ["shipments.origin"]).status() == 200
    expect has_decision(charges_by(["depots.id"]), "ambiguous", "choice_outdated")
    expect has_decision(charges_by(["depots.id"], "freight"), "ambiguous", "subject_outdated")
    expect reworded.body == first.body.replace(`"reason":""`, `"reason":"Nightly"`)
    expect eve.get(depots_choice).body == reworded.body
    for subject in [none, some(Name("freight"))] {
      expect charges_by(["depots.id"], subject)
        .text_at("warnings.1.message")
        .contains(`"confirm": true`)
    }

    confirmed = eve.put(depots_choice, confirming(origin_alone))
    expect confirmed.int_at("chosen_by") == 2
    expect confirmed.text_at("chosen_at") != first.text_at("chosen_at")
    expect has_decision(charges_by(["depots.id"]), "safe", "chosen")
    expect eve.put("/subjects/freight", confirming(subject_json(["shipments.origin"]))).status()
      == 200
    expect has_decision(charges_by(["depots.id"], "freight"), "safe", "only_route")
  })
}

test "confirm has to be true or false" {
  with_server(() => {
    register_outdated_depots()
    before = saved_rows()
    for (path, body) in [
      (depots_choice, "{origin_alone}"),
      ("/subjects/freight", subject_json(["shipments.origin"])),
    ] {
      for value in [`"yes"`, `"true"`, "1", "0", "null", "[]"] {
        expect admin().put(path, with_member(body, "confirm", value)).status() == 400
      }

      expect admin().put(path, with_member(body, "confirm", "false")).status() == 200
    }

    expect saved_rows() == before
  })
}

test "another route or another set of steps is confirmed as it's saved, and another order isn't" {
  with_server(() => {
    register_outdated_depots()
    _ = put_subject(admin(), "freight", ["shipments.origin", "shipments.destination"])
    add_key("shipments", "hub", "depots")
    reordered = ["shipments.destination", "shipments.origin"]
    expect put_subject(admin(), "freight", reordered).status() == 200
    expect admin().get("/subjects/freight").json_at("steps") == steps_json(reordered)
    expect has_decision(charges_by(["depots.id"], "freight"), "ambiguous", "subject_outdated")

    expect admin().put(depots_choice, `{"relationships":["destination"]}`).status() == 200
    expect put_subject(admin(), "freight", ["shipments.origin", "shipments.hub"]).status() == 200
    (open, in_freight) = (charges_by(["depots.id"]), charges_by(["depots.id"], "freight"))
    expect has_decision(open, "safe", "chosen") and routes_of(open) == [`["destination"]`]
    expect has_decision(in_freight, "ambiguous", "undecided") and routes_of(in_freight).size == 2
  })
}
