// A write at or under /sheets refuses a query name or a body that it doesn't take.
import server/scenarios { anonymous, as_user }
import ../main { saved_files, with_server }
import ./helpers {
  Rehearsal, consent, dim_lamp_1, id_of, recruit, refusal, rehearsal, set_lamp_1, sign_up, two_cues,
}

test "a safeguard that's misspelled or misplaced stops the write" with scenarios {
  with_server(() => {
    Rehearsal { sheet, ann, bo } = rehearsal(two_cues)
    expect set_lamp_1(bo, sheet, 80).status() == 200
    for (method, path, body) in [
      ("DELETE", "/cues/1?mode=carry&seenRevision=2", ""),
      ("PATCH", "/cues/1?seen_revision=2", dim_lamp_1),
      ("POST", "/cues?before=1", dim_lamp_1),
      ("DELETE", "?cue=1", ""),
      ("DELETE", "/cues/1?mode=carry", `{"seen_revision":2}`),
      ("POST", "/history/3/undo", `{"seen_revision":2}`),
      ("DELETE", "/history?thru=1", ""),
    ] {
      expect refusal(ann.call(method, "{sheet}{path}", body)) == "400 unknown_name"
    }

    expect ann.get("{sheet}/cues?x=1").int_at("revision") == 3
    for query in ["mode=carry&seen_revision=2", "&mode=carry&seen%5Frevision=2&"] {
      expect refusal(ann.delete("{sheet}/cues/1?{query}")) == "409 edit_conflict"
    }

    expect ann.post("{sheet}/history/3/undo", `{}`).status() == 200
  })
}

// A request that's accepted. Its query has every name that its route takes.
data Write { method: Text, route: Text, query: Text = "", body: Text = "" }

const writes = [
  Write { method: "POST", route: "/sheets", body: `{"title":"Lear"}` },
  Write { method: "DELETE", route: "/sheets/:sheet_id" },
  Write {
    method: "POST",
    route: "/sheets/:sheet_id/crew",
    body: `{"name":"di","role":"operator"}`,
  },
  Write { method: "DELETE", route: "/sheets/:sheet_id/crew/:member_id" },
  Write { method: "POST", route: "/sheets/:sheet_id/designer", body: `{"name":"bo"}` },
  Write { method: "POST", route: "/sheets/:sheet_id/consent" },
  Write { method: "DELETE", route: "/sheets/:sheet_id/consent" },
  Write { method: "POST", route: "/sheets/:sheet_id/cues", body: dim_lamp_1 },
  Write { method: "PATCH", route: "/sheets/:sheet_id/cues/:cue_id", body: dim_lamp_1 },
  Write {
    method: "DELETE",
    route: "/sheets/:sheet_id/cues/:cue_id",
    query: "mode=carry&seen_revision=2",
  },
  Write { method: "POST", route: "/sheets/:sheet_id/cues/:cue_id/move", body: `{"before":1}` },
  Write { method: "POST", route: "/sheets/:sheet_id/history/:revision/undo" },
  Write { method: "DELETE", route: "/sheets/:sheet_id/history", query: "through=1" },
]

test "that list has every write at or under /sheets" with scenarios {
  with_server(() => {
    served = scenarios.served_routes().filter(((method, route)) => {
      method is not "GET" | "HEAD" and route.starts_with("/sheets")
    })

    expect served.sorted() == writes.map(write => (write.method, write.route)).sorted()
  })
}

// Each is taken by another route, is nearly a name that's taken, or is hardly a name at all.
const stray_params = [
  "mode=carry", "seen_revision=2", "through=1", "before=1", "title=Lear", "sheet_id=1", "since=1",
  "Mode=carry", "seen_revision[]=2", "seen_revision+=2", "x", "x=", "=2", "%ff=2", "?mode=carry",
]

test "no write is carried out with part of its query or its body ignored" with scenarios {
  set_time_limit(5m)
  (write, nothing) = (each(writes), each("", `{}`, " \{ }\n"))
  with_server(() => {
    Rehearsal { sheet, ann, bo } = rehearsal(two_cues)
    _ = recruit(ann, sheet, "cy", "operator")
    _ = sign_up("di")
    consent(bo, sheet)
    sender = if write.route.ends_with("/consent") { bo } else { ann }
    path = write.route
      .replace("/sheets/:sheet_id", sheet)
      .replace(":member_id", id_of(ann, sheet, "cy"))
      .replace(":cue_id", "2")
      .replace(":revision", "2")
    (target, files) = ("{path}?{write.query}", saved_files())

    for stray in stray_params.filter(param => not write.query.split('&').has(param)) {
      for query in ["{write.query}&{stray}", "{stray}&{write.query}"] {
        expect refusal(sender.call(write.method, "{path}?{query}", write.body))
          == "400 unknown_name"
      }
    }

    stray_field = if write.body == "" { `{"x":1}` } else { `{"x":1,` + write.body[1..] }
    expect refusal(sender.call(write.method, target, stray_field)) == "400 unknown_name"
    for body in ["x=1", "[]", "null", " ", `{}{"x":1}`] {
      for body_type in [scenarios.BodyType.json, :form, :text] {
        expect sender.call(write.method, target, body, body_type).status() == 400
      }
    }

    expect saved_files() == files
    accepted =
      sender.call(write.method, target, if write.body == "" { nothing } else { write.body })
    expect accepted.status() is 200 | 201 | 204
  })
}

test "a query or a body that's refused changes nothing, and tells an outsider nothing"
    with scenarios {
  with_server(() => {
    Rehearsal { sheet, ann, .. } = rehearsal(two_cues)
    di = sign_up("di")
    paths = ["{sheet}/cues", "{sheet}/history"]
    was = paths.map(path => ann.get(path).body)
    (real, missing) = (di.delete("{sheet}?cue=1"), di.delete("/sheets/missing?cue=1"))
    expect refusal(real) == "400 unknown_name"
    expect missing.status() == 400 and missing.body == real.body
    expect di.delete(sheet).status() == 404

    for query in ["through=1&through=1", "through=9223372036854775808"] {
      expect ann.delete("{sheet}/history?{query}").status() == 400
    }

    expect ann.post("{sheet}/history/2/undo", " ".repeat(65_537)).status() == 413
    expect paths.map(path => ann.get(path).body) == was
  })
}

test "joining, logging in and logging out ignore unknown names" with scenarios {
  with_server(() => {
    body = `{"name":"ann","password":"a long password","x":1}`
    expect anonymous().post("/join?x=1", body).status() == 200
    login = anonymous().post("/login?x=1", body)
    expect login.status() == 200

    ann = as_user("ann").with_login(login)
    expect ann.post("/logout?x=1", "").status() == 204 and ann.get("/sheets").status() == 401
  })
}
