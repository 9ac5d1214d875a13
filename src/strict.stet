// The library ignores a query name or a body that a handler doesn't ask for. That may have been its
// sender's safeguard, so a write takes these inputs, which refuse it.
import error
import format
import json { Json }
import url
import server/http { Request }

// The query has no names but Q's. Put this ahead of the Q itself, so that a misspelled name is
// reported as unknown, and not as missing.
pub data OnlyNamesOf<Q> {}

pub OnlyNamesOf<Q: http.Query> is http.Input {
  source = :request
  fn read(request: Request, _name: Str) -> OnlyNamesOf<Q> {
    (_, query) = request.target().cut('?')
    for param in url.parse_query(query else "") {
      if not names_of<Q>.has(param.name) { fail unknown_name(param.name) }
    }

    OnlyNamesOf {}
  }
}

const names_of<Q: http.Query>: List<Str> = format.names_of<Q, http.InQuery>()

fn unknown_name(name: Str) -> error.Error {
  error.with_field(error.bad_request("isn't a known query name", code: "unknown_name"), name)
}

pub data NoNames {}
pub NoNames is http.Query, Json

pub type NoQuery = OnlyNamesOf<NoNames>

// The body is empty, or is {}.
pub data NoBody {}

pub NoBody is http.Input {
  source = :request
  fn read(request: Request, _name: Str) -> NoBody {
    sent = request.any_sent()
    if not sent.body().is_empty() { _ = sent.json_strict<NoNames>() }
    NoBody {}
  }
}
