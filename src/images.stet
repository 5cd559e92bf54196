// Fetches a work's image, and tells one that's unusable from an outage at its host.
import error
import url
import web
import ./image_formats { is_other_image, is_whole_jpeg, may_be_jpeg, reaches_its_end }
import ./service

const max_redirects = 3
const max_megabytes = 16

fn ask(host: web.Client, path: Url, redirects: Int) -> web.SendResult {
  host.send(path, web.Request { max_redirects: redirects, max_body: max_megabytes << 20 })
}

// Returns the path that a redirect from `address` leads to, if that's on the site.
fn path_after(site: web.Site, address: Str, location: Str) -> Url? {
  site.path_to(try url.resolve_as_written(address, try web.escape_reference(location)))
}

fn looks_temporary(reply: web.SendResult) -> Bool {
  match reply {
    :response(response) => service.temporary_statuses.has(response.status)
    :truncated(..) | :not_sent(_) | :lost(_) | :timed_out => true
    :too_large(..) | :invalid(_) | :canceled(_) => false
  }
}

// Returns the reply at the end of a redirect from an image's own address.
fn follow_redirect(
  host: web.Client,
  own_address: Str,
  own_path: Url,
  take redirect: web.SendResult,
) -> web.SendResult {
  if redirect is :response(response) and response.header("location") is some(location) {
    path = path_after(host.site, own_address, location) else return redirect
    reply = ask(web.Client { ..host, retry: none }, path, max_redirects - 1)
    if not looks_temporary(reply) { return reply }
  }

  // More tries start at the image's own address, since the redirect may be part of an outage. The
  // client can also follow one whose body broke off, or whose Location isn't UTF-8.
  ask(host, own_path, max_redirects)
}

const cut_short: LogLine = "it was cut short"

// Says why a reply has no image. The client's own messages are written for programmers.
fn trouble_with(reply: web.SendResult) -> LogLine {
  status = reply.status() else return "the museum couldn't be reached"
  match status {
    200..=299 if reply is :too_large(_, :body) => "it's too large (the limit is {max_megabytes} MB)"
    200..=299 => cut_short
    300..=399 => "it was redirected to another site, or in a way that can't be followed"
    404 | 410 => "it was redirected to an address that has nothing"
    else => "the museum didn't send it (error {status})"
  }
}

fn body_of(reply: web.SendResult) -> [u8] {
  if reply is :response(response) and response.ok() and not response.truncated {
    return response.body
  }

  fail error.other(trouble_with(reply))
}

// Returns none only if the museum has no usable image. Any other trouble might pass, so it's a
// failure: to skip the work would give the same seed different sets on another day.
pub fn fetch_jpeg(host: web.Client, address: Str) -> List<u8>? {
  // An image is given up only if its own address says that it's gone, or it's of another kind.
  claim if succeeds and result is none and web.Client.send called {
    any web.Client.send(_, _, call) returned reply {
      if reply.status() is some(404 | 410) {
        call.max_redirects == 0 and web.Client.send.calls.size == 1
      } else {
        reply is :response(response) and response.ok() and is_other_image(response.body)
      }
    }
  }

  // A reply that may be the start of a JPEG is never taken for a broken image.
  claim if succeeds and result is none {
    every web.Client.send(_, _, _) returned reply {
      if reply is :response(response) and response.ok() {
        not response.truncated
          and not response.body.starts_with([0xff, 0xd8, 0xff])
          and not [0xff, 0xd8, 0xff].starts_with(response.body)
      }
    }
  }

  // No student gets part of an image, however it was sent.
  claim if succeeds and result is some(image) {
    image.starts_with([0xff, 0xd8, 0xff]) and reaches_its_end(image)
  }

  // An image is what the host sent.
  claim if succeeds and result is some(image) {
    any web.Client.send(_, _, _) returned :response(response) {
      response.ok() and image == response.body
    }
  }

  // An image that's on the host is never given up without asking for it.
  claim if web.escape_reference(address) is some(escaped)
      and host.site.path_to(escaped) is not none {
    web.Client.send called
  }

  // The first call follows no redirect, so that its answer is known to be the address's own.
  own_address = try web.escape_reference(address)
  own_path = try host.site.path_to(own_address)
  var answer = ask(host, own_path, redirects: 0)
  if answer.status() is some(404 | 410) { return none }
  if answer.status() is some(301 | 302 | 303 | 307 | 308) {
    answer = follow_redirect(host, own_address, own_path, answer)
  }

  body = body_of(answer)
  if is_other_image(body) { return none }
  if not may_be_jpeg(body) {
    fail error.other("the museum sent something else in its place")
  }

  // The reply's length is no help, since a proxy may give the length of the part that it got.
  if not is_whole_jpeg(body) { fail error.other(cut_short) }

  copy body
}
