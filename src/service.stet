// What the two museums' services have in common: the HTTP client, paging and reading fields.
import error
import json
import rate_limit
import web
import ./works { Work }

// A small page wastes little on a huge category, and still saves calls on a short one.
pub const page_size = 20

// A run of search results. The first is at position `start`.
pub data Page { start: Size, works: List<Work> }

pub const temporary_statuses: List<u16> = [429, 500, 502, 503, 504]

pub fn client(address: Url, max_rate: rate_limit.WindowLimit? = none) -> web.Client {
  web.Client {
    site: web.site(address),
    timeout: 30s,
    headers: [("user-agent", "fairdraw")],
    retry: web.Retry {
      max_attempts: 5,
      statuses: temporary_statuses,
      first_delay: 1s,
      max_delay: 15s,
      time_limit: 5m,
      budget: false,  // With a budget, earlier failures would use up this call's tries.
    },
    max_rate,
  }
}

// Positions only mean something while the results stay as they were counted.
pub fn changed() -> error.Error {
  error.other("its results no longer match its counts, so the collection may have just changed")
}

// Fails unless the page at `start` is all there, and from a search that still has `total` results.
pub fn check_page(total: Size, start: Size, reported_total: Int, size: Int) {
  claim succeeds == (reported_total == total and size == min(page_size, total - start))

  if reported_total != total or size != min(page_size, total - start) { fail changed() }
}

pub fn count_of(node: json.Node) -> Size {
  Size.of(node.int()) else fail node.error("isn't a count")
}

// Returns a caption's text, which is empty if the museum has none.
pub fn text_of(node: json.Node) -> Text { (node.as_text() else "").trim() }
