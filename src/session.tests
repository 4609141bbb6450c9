import sim
import tasks

fn session() -> Session {
  token_url: Url = "https://login.example/token"
  secret = web.basic_from_secret("audit", "placeholder", token_url)
  Session.new(Endpoints { api_url: "https://api.example", token_url, client_id: "audit", secret })
}

fn grant(token: Str, expires_in: Str = "100") -> web.SendResult {
  web.reply(200, "\{\"access_token\": \"{token}\", \"expires_in\": {expires_in}}")
}

fn tokens_sent(http: web.FakeHttp) -> List<Text> {
  http.sent.filter(call => call.method == "GET").map(call => call.secrets[0].1)
}

test "a token is reused, and then renewed before it expires" {
  one = web.reply(200, "1")
  var http = web.FakeHttp { replies: [grant("a"), one, one, grant("b"), one] }
  with Http = edit http {
    var service = session()
    for wait in [89s, 1s, 0s] {
      expect service.get<Int>("/n") == 1
      _ = tasks.sleep(wait)
    }
  }

  expect tokens_sent(http) == ["Bearer a", "Bearer a", "Bearer b"]
}

// Whether a token with this `expires_in` is replaced for a call that comes so long after it.
fn is_renewed(expires_in: Str, wait: Duration) -> Bool {
  // This reply does as a grant and as an answer, whichever is asked for.
  var http = web.FakeHttp { replies: List.filled(4, grant("a", expires_in)) }
  with Http = edit http {
    var service = session()
    _ = service.get<json.RawJson>("/n")
    _ = tasks.sleep(wait)
    _ = service.get<json.RawJson>("/n")
  }

  http.sent.count(call => call.method == "POST") == 2
}

test "a lifetime is its whole seconds, however it's written" (seconds: u16, fraction: u16) {
  sim.set_max_delay(0ms)  // Otherwise each call takes 2 ms of the token's life.
  due = Duration.from_ms(900 * Int(seconds))
  for written in [
    "{seconds}",
    "\"{seconds}\"",
    "\"00{seconds}\"",
    "{seconds}.{fraction}",
    "{seconds}e0",
  ] {
    expect is_renewed(written, due)
    expect seconds == 0 or not is_renewed(written, due - 1ms)
  }
}

test "no value of expires_in makes a token unusable" (value: json.Sample) {
  var http = web.FakeHttp { replies: [grant("a", value.tree().json()), web.reply(200, "1")] }
  with Http = edit http {
    var service = session()
    expect service.get<Int>("/n") == 1
  }
}

test "a token whose lifetime is unusable isn't renewed ahead of time" {
  written = each(
    "null",
    "-1",
    "-0.5",
    "1e400",
    "true",
    "[1]",
    `{"seconds": 1}`,
    `""`,
    `"soon"`,
    `"-1"`,
    `" 1"`,
    `"1.5"`,
    `"NaN"`,
    `"99999999999999999999"`,
  )
  expect not is_renewed(written, 1000h)
}

test "a token that's refused is replaced" {
  var http = web.FakeHttp { replies: [grant("a"), web.reply(401), grant("b"), web.reply(200, "1")] }
  with Http = edit http {
    var service = session()
    expect service.get<Int>("/n") == 1
  }

  expect tokens_sent(http) == ["Bearer a", "Bearer b"]
}

test "it gives up on a service that refuses every token" {
  no = web.reply(401)
  var http = web.FakeHttp { replies: [grant("a"), no, grant("b"), no, grant("c"), no, grant("d")] }
  with Http = edit http {
    var service = session()
    expect service.get<Int>("/n") fails Failure.no_answer(_)
  }

  expect http.sent.size == 6
}

test "nothing is asked of the service without a usable token" {
  var http = web.FakeHttp { replies: [each(web.reply(401), web.reply(200, "<html>"), grant(""))] }
  with Http = edit http {
    var service = session()
    expect service.get<Int>("/n") fails Failure.no_token(_)
  }

  expect http.sent.size == 1
}

test "a call is tried five times" {
  failures = each(4, 5)
  busy = List.filled(failures, web.reply(each(429, 500, 502, 503, 504)))
  var http = web.FakeHttp { replies: [grant("a")] + busy + [web.reply(200, "1")] }
  with Http = edit http {
    var service = session()
    if failures == 4 {
      expect service.get<Int>("/n") == 1
    } else {
      expect service.get<Int>("/n") fails Failure.no_answer(_)
    }
  }

  expect http.sent.size == 6
}

test "a redirect doesn't take a secret or a token elsewhere" {
  moved = web.reply(each(302, 307), headers: [("location", "https://other.example/")])
  replies: List<web.SendResult> = each([moved], [grant("a"), moved])
  var http = web.FakeHttp { replies: replies + [grant("b")] }
  with Http = edit http {
    var service = session()
    expect service.get<Int>("/n") fails Failure.no_token(_) | Failure.no_answer(_)
  }

  expect http.sent.size == replies.size
}
