// Joining, with and without a join code, and logging in and out.
import json
import server/scenarios { Reply, anonymous, as_user, start }
import ../main { saved_files, with_server, with_settings, with_stopped_server }
import ./helpers { new_sheet, refusal, sign_up }

const stage_door_key = "stage-door-key-2027"

fn with_join_code(scenario: fn()) { with_settings(["JOIN_CODE={stage_door_key}"], scenario) }

data Applicant is json.Json { name: Text, password: Text = "a long password", code: Text? }

fn join(name: Str, code: Str?) -> Reply {
  anonymous().post("/join", json.encode(Applicant { name, code }))
}

test "a token stops working once its member logs out" with scenarios {
  with_server(() => {
    ann = sign_up("ann")
    sheet = new_sheet(ann)
    expect ann.post("/logout", "").status() == 204 and ann.get("{sheet}/cues").status() == 401
    expect anonymous().post("/login", "name=ann&password=wrong+password", :form).status() == 401
    login = anonymous().post("/login", "name=ann&password=ann+password", :form)
    expect as_user("ann").with_login(login).get("{sheet}/cues").status() == 200
  })
}

test "with no join code set, anyone can join and a code is ignored" with scenarios {
  with_server(() => {
    expect join("ann", none).status() == 200 and join("bo", "anything").status() == 200
    not_text = `{"name":"cy","password":"a long password","code":7}`
    expect anonymous().post("/join", not_text).status() == 200
  })
}

test "while a join code is set, joining needs it and logging in doesn't" with scenarios {
  with_join_code(() => {
    refused = join("ann", none)
    expect refusal(refused) == "403 wrong_join_code"
    expect join("ann", "Stage-door-key-2027").status() == 403
    expect as_user("ann").with_login(join("ann", stage_door_key)).get("/sheets").status() == 200

    taken = join("ann", "Stage-door-key-2027")
    expect taken.status() == 403 and taken.body == refused.body
    expect join("ann", stage_door_key).status() == 409

    start(["JOIN_CODE=a-new-key-for-the-tour"])
    login = anonymous().post("/login", `{"name":"ann","password":"a long password"}`)
    expect as_user("ann").with_login(login).get("/sheets").status() == 200
    expect join("bo", stage_door_key).status() == 403
    expect join("bo", "a-new-key-for-the-tour").status() == 200
  })
}

type KeyPlace = Int where 0 <= it <= 19

// This puts `typed` in place of part of the code, so it draws near misses as well as wild guesses.
test "any other code gets the same refusal whatever the name, and saves nothing" (
  from: KeyPlace,
  to: KeyPlace,
  typed: Text,
) with scenarios {
  guess = stage_door_key[..from] + typed + stage_door_key[to..]
  if guess == stage_door_key { return }
  with_join_code(() => {
    expect join("ann", stage_door_key).status() == 200
    (files, refused) = (saved_files(), join("ann", none))
    for name in ["bo", "ann", ""] {
      form = "name={name}&password=a+long+password&code={guess.percent_encode()}"
      for reply in [join(name, guess), anonymous().post("/join", form, :form)] {
        expect reply.status() == 403 and reply.body == refused.body
      }
    }

    expect saved_files() == files
    expect join("bo", stage_door_key).status() == 200 and saved_files() != files
  })
}

test "a join code that's empty, padded or unreadable is a wrong one" with scenarios {
  with_join_code(() => {
    for code in [
      `""`,
      `"stage-door-key-2027 "`,
      `"stage-door-key-2027\u0000"`,
      `["stage-door-key-2027"]`,
      `"stage-door-key-2027`,
      "null",
      "true",
    ] {
      body = `{"name":"ann","password":"a long password","code":` + code + "}"
      refused = anonymous().post("/join", body)
      expect refusal(refused) == "403 wrong_join_code"
    }
  })
}

test "the server starts only if its join code has 16 characters, and says so" with scenarios {
  (letter, too_few) = (each("k", "é"), each(0, 15))
  with_stopped_server(() => {
    refused = scenarios.run_command("JOIN_CODE={letter.repeat(too_few)}")
    expect refused.exit_code == 2
    expect refused.stderr.contains("JOIN_CODE: must have at least 16 characters")
    expect not refused.stderr.contains(letter.repeat(15))

    start(["JOIN_CODE={letter.repeat(16)}"])
    expect join("ann", letter.repeat(16)).status() == 200
  })
}

test "the join code reaches no reply, log or file" with scenarios {
  with_stopped_server(() => {
    since = scenarios.checkpoint()
    start(["JOIN_CODE={stage_door_key}"])
    keyed = anonymous().with_header("idempotency-key", "join")
    replies = [
      join("ann", stage_door_key),
      join("ann", stage_door_key),
      join("", stage_door_key),
      join("bo", "{stage_door_key}!"),
      keyed.post("/join", json.encode(Applicant { name: "cy", code: stage_door_key })),
      anonymous().post("/join?code={stage_door_key}", "\{}"),
    ]

    start([])  // Stopping the server writes out the rest of its log.
    expect replies.map(reply => reply.status()) == [200, 409, 400, 403, 200, 403]
    expect not replies.any(reply => reply.contains(stage_door_key))
    expect since.was_logged("POST /join") and not since.was_logged(stage_door_key)
    expect scenarios.count_writes_containing(stage_door_key) == 0
  })
}
