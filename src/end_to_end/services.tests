// A fake directory and a fake application, each with its own token endpoint.
import json
import server/scenarios { FakeResponse, PeerRequest, Peers }

// Bo has left. Cy left too, and the record of his return is on the last page.
pub const people_json: List<Text> = [
  `{"id": "1", "employee_number": "E1", "name": "Ann", "emails": [{"address": "ann@x"}], "employments": [{"start": "2015-01-01"}]}`,
  `{"id": "2", "employee_number": "E2", "name": "Bo", "emails": [], "employments": [{"start": "2015-01-01", "end": "2020-06-30"}]}`,
  `{"id": "3", "employee_number": "E3", "name": "Cy", "emails": [], "employments": [{"start": "2015-01-01", "end": "2020-06-30"}]}`,
  `{"id": "4", "name": "Di", "emails": [{"address": "di@x"}], "employments": [{"start": "2015-01-01", "end": "2027-02-28"}]}`,
  `{"id": "5", "employee_number": "E3", "name": "Cy", "emails": [], "employments": [{"start": "2024-01-01"}]}`,
]

pub const accounts_json: List<Text> = [
  `{"id": "ann", "email": "ann@x", "created": "2016-01-01", "last_used": "2027-02-01", "monthly_cost": 10}`,
  `{"id": "bo", "employee_number": "E2", "created": "2016-01-01", "monthly_cost": 10}`,
  `{"id": "cy", "employee_number": "E3", "created": "2016-01-01", "last_used": "2027-02-27", "monthly_cost": 10}`,
  `{"id": "di", "email": "di@x", "created": "2016-01-01", "last_used": "2027-02-27", "monthly_cost": 10}`,
  `{"id": "who", "name": "Ann", "email": "who@x", "created": "2016-01-01", "monthly_cost": 10}`,
]

pub const whole_audit =
  "bo departed 10.00, who ownerless 10.00, ann keep 0.00, cy keep 0.00, di keep 0.00"

// `tokens` has each token's service and expiry. `broken` is a service and a cursor that it refuses.
// `hiccups` are the statuses of the next tries for a page, where 200 is a try that works.
// `canned` has pages by their service and cursor, and `asked` has each cursor that was sent.
pub shared type Services {
  pub people: List<Text> = people_json,
  pub accounts: List<Text> = accounts_json,
  pub tokens: Map<Text, (Text, Moment)> = Map(),
  pub stated_lifetime: Text = "30",
  pub refusals: Int = 0,
  pub broken: (Text, Int)? = none,
  pub hiccups: List<u16> = [],
  pub canned: Map<(Text, Text), Text> = Map(),
  pub asked: List<Text> = [],
  pub page_ms: Int = 20_000,
}

pub Services is Peers {
  fn respond(edit self, request: PeerRequest) -> FakeResponse {
    if request.peer.strip_suffix("-login") is some(service) { return @grant(service, request) }

    // The audit only reads, and a service only ever sees its own tokens.
    expect request.route == ["GET", if request.peer == "app" { "accounts" } else { "people" }]
    (issued_for, expiry) =
      @tokens.get(request.header("authorization") else "") else panic("no token")
    expect issued_for == request.peer and not request.header_text.contains("secret")
    if request.at >= expiry {
      @refusals += 1
      return FakeResponse { status: 401 }
    }

    cursor: Text = request.query.get("cursor") else "0"
    @asked.push(cursor)
    if @canned.get((request.peer, cursor)) is some(body) { return FakeResponse { body } }

    start = cursor.to_int() else panic("a made-up cursor")
    if @broken == (request.peer, start) { return FakeResponse { status: 503 } }
    status = if @hiccups.is_empty() { 200 } else { @hiccups.remove(0) }
    if status != 200 { return FakeResponse { status } }
    page(if request.peer == "app" { @accounts } else { @people }, start, @page_ms)
  }
}

fn Services.grant(edit self, service: Str, request: PeerRequest) -> FakeResponse {
  expect request.route == ["POST", "token"]
  expect request.body
    == "grant_type=client_credentials&client_id=audit&client_secret={service}-secret%2B1"
  token = "token{@tokens.size}"
  @tokens["Bearer {token}"] = (service, request.at + 30s)
  FakeResponse {
    body: json.object().put("access_token", token).raw("expires_in", @stated_lifetime).finish(),
  }
}

// A page has two entries and usually takes 20 s, so a token doesn't last for a whole list.
fn page(entries: [Text], start: Int, delay_ms: Int) -> FakeResponse {
  end = min(start + 2, entries.size)
  next: Text = if end < entries.size { "{end}" } else { "" }
  body = json.object()
    .raw_list("items", entries[start..end])
    .put("next", next)
    .put("total", entries.size)
  FakeResponse { body: body.finish(), delay_ms }
}
