import web

fn page(ids: Str, next: Str, total: Int) -> web.SendResult {
  page_of(ids.words().map(id => json.object().put("id", id).finish()), next, total)
}

fn page_of(items: [Text], next: Str, total: Int) -> web.SendResult {
  web.reply(
    200,
    json.object().raw_list("items", items).put("next", next).put("total", total).finish(),
  )
}

fn serving(pages: [web.SendResult]) -> web.FakeHttp {
  web.FakeHttp { replies: [web.reply(200, `{"access_token": "t"}`)] + pages }
}

fn read_people() -> Listing {
  url: Url = "https://api.example"
  secret = web.basic_from_secret("audit", "placeholder", url)
  var service =
    Session.new(session.Endpoints { api_url: url, token_url: url, client_id: "audit", secret })
  read_all(edit service, "/people")
}

// Returns the ids that were read from these pages, and the gap.
fn outcome(pages: [web.SendResult]) -> (Text, Gap?) {
  listing = with Http = serving(pages) { read_people() }
  (listing.entries.map(entry => entry.id else "?").join(" "), listing.gap)
}

test "it follows the cursors to the end" {
  var http = serving([page("a b", "x&y=/+", 3), page("c", "z", 3), page("", "", 3)])
  listing = with Http = edit http { read_people() }
  expect listing.entries.size == 3 and listing.gap is none
  expect http.sent[2].url == "https://api.example/people?cursor=x%26y%3D%2F%2B"
}

test "a page that fails leaves a gap, and what came before it" {
  bad = each(web.reply(403), web.reply(200, `{"items": [`), web.reply(200, `{"items": []}`))
  (ids, gap) = outcome([page("a b", "x", 3), bad])
  expect ids == "a b" and gap is some(:page_failed(_))
}

test "with no first page there's no list" {
  expect outcome([web.reply(403)]) fails session.Failure.no_answer(_)
}

test "a list that isn't as long as it says has a gap" {
  expect outcome([page("a b", "", each(1, 3))]) == ("a b", :wrong_count)
}

test "a list that changes while it's read has a gap, and each entry once" {
  expect outcome([page("a b", "x", 3), page("c", "", 4)]) == ("a b c", :list_changed)
  expect outcome([page("a b", "x", 3), page("b c", "", 3)]) == ("a b c", :list_changed)
}

test "pages that never end are given up on" {
  expect outcome([page("a", "x", 3), page(each("a", ""), "y", 3)]) == ("a", :no_progress)
  expect outcome(["x", "y", "z"].map(next => page_of(["7"], next, 1))) == ("? ?", :wrong_count)
}

test "a cursor that was already followed ends the list, with what's new on its page" {
  expect outcome([page("a", "x", 3), page(each("a", ""), "x", 3)]) == ("a", :circle)
  expect outcome([page("a", "x", 3), page("b", "x", 3), page("c", "", 3)]) == ("a b", :circle)
  expect outcome([page_of(["7"], "x", 3), page_of(["7", "8"], "x", 3)]) == ("? ?", :circle)
}

test "a list whose total keeps ahead of its pages is given up on" {
  endless = List.filled_by(50, n => page("id{n}", "x{n}", n + 2))
  expect outcome(endless) == ("id0 id1 id2", :list_changed)
}

test "a list that grows or shrinks a little is read to its end" {
  expect outcome([page("a b", "x", 2), page("c", "", 3)]) == ("a b c", :list_changed)
  expect outcome([page("a b", "x", 5), page("c d", "y", 3), page("e", "", 3)])
    == ("a b c d e", :list_changed)
}

test "entries with no id all count in a sound list, however alike they are" {
  expect outcome([page_of(["7", "7"], "x", 3), page_of(["7"], "", 3)]) == ("? ? ?", none)
}

// For each entry of each page, whether it has an id.
type DrawnPage = List<Bool> where 1 <= it.size <= 3
type DrawnPages = List<DrawnPage> where 1 <= it.size <= 4

test "whichever page the last one leads back to, each entry comes once" (
  drawn: DrawnPages,
  back: u8,
  unread: u8,
) {
  pages = List.filled_by(drawn.size, n => List.filled_by(drawn[n].size, at => {
    entry = json.object().put("page", n)
    (if drawn[n][at] { entry.put("id", "{n}/{at}") } else { entry }).finish()
  }))

  items = pages.flat_map(entries => entries)

  var http = serving([])
  for n, entries in pages {
    next = if n + 1 < pages.size { n + 1 } else { Int(back) % pages.size }
    reply = page_of(entries, "{next}", items.size + unread)
    http.by_url["https://api.example/people?cursor={n}"] = reply
    if n == 0 { http.by_url["https://api.example/people"] = reply }
  }

  listing = with Http = edit http { read_people() }
  expect listing.entries.map(entry => entry.value.json()) == items
  expect listing.gap == :circle
}
