// Reads from one service with short-lived access tokens, which it gets by OAuth's client
// credentials grant (RFC 6749, section 4.4) and renews as it goes.
import error
import json { Json }
import web

// `secret` adds the client's secret to a request for `token_url`, and to no other.
pub data Endpoints { api_url: Url, token_url: Url, client_id: Text, secret: web.Auth }

// `api.auth` is the current token. One with no stated lifetime is used until it's refused.
pub type Session {
  api_url: Url,
  api: web.Client,
  issuer: web.Client,
  client_id: Text,
  renew_at: MonotonicTime?,
}

data Grant is Json { access_token: Text, expires_in: json.RawJson? }

// A refused token is replaced anyway, so a lifetime that makes no sense counts as left out.
fn Grant.lifetime(self) -> Duration? {
  written = (try @expires_in).text()
  seconds = match json.unquote(written) {
    some(digits) => digits.parse_digits(10)
    none => (try written.to_float()).floor().to_int(low: 0)
  }

  Duration.from_seconds(try seconds)
}

// A token can be revoked early, and its replacement can expire while a busy service makes us wait.
const max_tokens_per_call = 3

// Whether the client accepts this as a site, and would send a credential to it.
pub fn can_call(url: Url) -> Bool {
  _ = web.site(url) catch _ { return false }
  _ = web.bearer_from_secret("placeholder", url) catch _ { return false }
  true
}

pub fn Session.new(endpoints: Endpoints) -> Session {
  claim if succeeds { identical(result.issuer.site, web.site(endpoints.token_url)) }

  retry = web.Retry {
    max_attempts: 5,
    statuses: [429, 500, 502, 503, 504],
    first_delay: 500ms,
    time_limit: 5m,
    // The calls come one at a time, and giving up on one loses the rest of its list.
    budget: false,
  }

  Session {
    api_url: endpoints.api_url,
    api: web.Client { site: web.site(endpoints.api_url), timeout: 30s, retry },
    issuer: web.Client {
      site: web.site(endpoints.token_url),
      auth: endpoints.secret,
      timeout: 30s,
      retry,
    },
    client_id: endpoints.client_id,
    renew_at: none,
  }
}

pub type Failure = no_token(error.Error) | no_answer(error.Error)

pub fn Failure.message(self) -> Text {
  match self {
    :no_token(e) => "can't get an access token: {e.operator_message()}"
    :no_answer(e) => e.operator_message()
  }
}

pub fn Session.get<T: Json + Owned>(edit self, path: Url) -> T {
  // It changes nothing in the service. Its only call that isn't a GET is to the token endpoint.
  claim never uses network except [web.Client.request, web.Client.post]
  claim before web.Client.request(client, to, sent) {  // `post` calls this too.
    sent.method == "GET" or (identical(client, old @issuer) and to == "/")
  }

  claim identical(@issuer, old @issuer)

  // The service chooses how large its pages are, and may send a whole list in one.
  call = web.Request {
    headers: [("accept", "application/json")],
    decompress: true,
    max_body: 1 << 30,
  }

  var tokens_tried = 0
  loop {
    if @needs_token() {
      @renew() catch e { fail Failure.no_token(e) }
    }

    tokens_tried += 1
    return @api.request(path, call).parse_json<T>() catch e {
      if e.code != "401" or tokens_tried == max_tokens_per_call { fail Failure.no_answer(e) }
      @api.auth = none
      continue
    }
  }
}

fn Session.needs_token(self) -> Bool {
  @api.auth is none or (@renew_at is some(due) and Clock.monotonic() >= due)
}

fn Session.renew(edit self) {
  asked_at = Clock.monotonic()
  form = web.form([("grant_type", "client_credentials"), ("client_id", @client_id)])
  grant = @issuer.post("/", :form(form), effect: :repeatable).parse_json<Grant>()
  @api.auth = web.bearer_from_secret(grant.access_token, @api_url)

  // The last tenth of its life is left for a request to get there.
  @renew_at = grant.lifetime().map(lifetime => asked_at + lifetime / 10 * 9)
}
