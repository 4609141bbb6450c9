// Reads a list that comes in pages, and keeps track of whether all of it came.
import json { Json, RawJson }
import ./session { Session }

// `next` is the cursor of the next page, and `total` is the length of the whole list.
pub data Page is Json { items: List<RawJson>, next: Text?, total: Size }

// Entries are decoded later, one by one, so that a bad one doesn't cost the rest of its page.
pub data Entry { id: Text?, value: RawJson }
data Identified is Json { id: Text }

// A reason to think that some of the list is missing.
pub type Gap = page_failed(Text) | list_changed | circle | no_progress | wrong_count

pub fn Gap.message(self) -> Text {
  match self {
    :page_failed(reason) => "a page failed: {reason}"
    :list_changed => "it changed while it was being read"
    :circle => "its cursors went in a circle"
    :no_progress => "its pages stopped bringing anything new"
    :wrong_count => "it isn't as long as it says"
  }
}

// `entries` has each id once. `total` is what the first page said.
pub data Listing { entries: List<Entry>, total: Size, gap: Gap? }

spec fn has_each_id_once(entries: [Entry]) -> Bool {
  every at, entry in entries {
    entry.id is none or every earlier in 0..at { entries[earlier].id != entry.id }
  }
}

spec fn has_ids(ids: Set<Text>, entries: [Entry]) -> Bool {
  every entry in entries {
    if entry.id is some(id) { ids.has(id) }
  }
}

spec fn has_items(entries: [Entry], items: [RawJson]) -> Bool {
  every item in items {
    any entry in entries { identical(entry.value, item) }
  }
}

// Fails only if there's no first page. After that it returns what it has, with the gap.
pub fn read_all(edit service: Session, path: Url) -> Listing {
  claim if succeeds and result.gap is none {
    result.entries.size == result.total
      and fetch never failed
      and (last fetch returned page and page.next is none)
  }

  claim if fails { fetch.calls.size == 1 and fetch failed _ }
  claim if succeeds { has_each_id_once(result.entries) }

  // No cursor is followed twice.
  claim before fetch(_, _, asked) { fetch(cursor: asked) never called }

  // Whatever the later pages say, the first one limits how many are asked for.
  claim before fetch(_, _, _) {
    fetch.calls.size == 0 or any fetch(_, _, cursor) returned first {
      cursor is none and fetch.calls.size <= first.total
    }
  }

  // With no gap, every page gave the same total, and none of its items was dropped.
  claim if succeeds and result.gap is none {
    every fetch(_, _, _) returned page {
      page.total == result.total and has_items(result.entries, page.items)
    }
  }

  var page = fetch(edit service, path, none)
  var listing = Listing { entries: [], total: page.total, gap: none }
  var ids = Set<Text>()

  // For each cursor that was followed, the entries with no id on the page that gave it.
  var followed = Map<Text, Set<Text>>()
  loop {
    invariant listing.gap is not none or every fetch(_, _, _) returned read {
      identical(read, page)
        or (read.total == listing.total and has_items(listing.entries, read.items))
    }

    invariant last fetch returned read and identical(read, page)  // This keeps the proof quick.
    invariant fetch.calls.size <= listing.entries.size + 1
    invariant every fetch(_, _, asked) returned _ {
      if asked is some(earlier) { followed.has(earlier) }
    }

    // This may be an earlier page again, since the first was asked for without its cursor.
    if page.next is some(next) and followed.get(next) is some(seen) {
      items = page.items.filter(item => not seen.has(item.json()))
      listing.add(Page { ..page, items }, edit ids)
      return Listing { ..listing, gap: :circle }
    }

    had = listing.entries.size
    listing.add(page, edit ids)
    cursor = page.next else break

    // Without these, a service whose cursors never end would be read forever.
    if listing.entries.size == had { return Listing { ..listing, gap: :no_progress } }
    if listing.entries.size > listing.total {
      return Listing { ..listing, gap: listing.gap else :wrong_count }
    }

    followed[cursor] = texts_without_ids(listing.entries[had..])
    page = fetch(edit service, path, cursor) catch e {
      return Listing { ..listing, gap: :page_failed(e.message()) }
    }
  }

  if listing.gap is none and listing.entries.size != listing.total { listing.gap = :wrong_count }
  listing
}

fn texts_without_ids(entries: [Entry]) -> Set<Text> {
  Set.of(entries.filter(entry => entry.id is none).map(entry => entry.value.json()))
}

fn fetch(edit service: Session, path: Url, cursor: Str?) -> Page {
  page: Page = match cursor {
    some(at) => service.get<Page>("{path}?cursor={at}")
    none => service.get<Page>(path)
  }

  if page.next == "" { Page { ..page, next: none } } else { page }
}

// A new total or a repeated id means that entries moved between pages, so one may have been missed.
fn Listing.add(edit self, page: Page, edit ids: Set<Text>) {
  proved require has_each_id_once(@entries) and has_ids(ids, @entries)
  claim has_each_id_once(@entries) and has_ids(ids, @entries)
  claim (old @entries).is_prefix_of(@entries) and @total == old @total
  claim if @gap is none {
    old @gap is none and page.total == @total and has_items(@entries, page.items)
  }

  if page.total != @total { @gap = :list_changed }
  for value in page.items {
    id = json.try_decode<Identified>(value.text()).map(entry => entry.id)
    if id is some(known) and not ids.add(known) {
      @gap = :list_changed
    } else {
      @entries.push(Entry { id, value })
    }
  }
}
