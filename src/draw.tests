import system { FakeEnv }
import ./categories { Period }
import ./chicago
import ./cleveland
import ./fake_museums
import ./history { History }
import ./roster
import ./works { Museum }

with Env = FakeEnv.new()

const cleveland_print: Text = `{"info": {"total": 1}, "data": [{"id": 1, `
  + `"share_license_status": "CC0", "creation_date_earliest": 1500, `
  + `"images": {"web": {"url": "https://openaccess-cdn.clevelandart.org/a"}}}]}`

const chicago_print: Text = `{"pagination": {"total": 1}, "data": [{"id": 1, `
  + `"is_public_domain": true, "date_start": 1500, "image_id": "a"}]}`

// Returns both counts, a page and an image, for a draw in which this museum has the only print.
fn good_replies(museum: Museum) -> List<web.SendResult> {
  searches: List<Text> = match museum {
    :cleveland => [cleveland_print, `{"pagination": {"total": 0}}`, cleveland_print]
    :chicago => [`{"info": {"total": 0}}`, chicago_print, chicago_print]
  }

  :response(empty) = web.reply(200) else panic("no response")
  image = web.SendResult.response(web.Response { ..empty, body: fake_museums.jpeg_of("a") })
  searches.map(body => web.reply(200, body)) + [image]
}

type Trouble = too_many_calls | error | bad_gateway | unavailable | gateway_timeout | cut | silence
type Troubles = List<Trouble> where it.size <= 4

fn Trouble.reply(self) -> web.SendResult {
  match self {
    :too_many_calls => web.reply(429)
    :error => web.reply(500)
    :bad_gateway => web.reply(502)
    :unavailable => web.reply(503)
    :gateway_timeout => web.reply(504)
    :cut => :truncated(200, :ended_early)
    :silence => :timed_out
  }
}

test "every count, page and image gets five tries, however many other calls have failed" (
  museum: Museum,
  troubles: Troubles,
) {
  plan = Plan {
    seed: 1,
    students: roster.parse("Ann"),
    wanted: 1,
    categories: [Category { period: Period { first: 1400, last: 1599 }, medium: :print }],
    skipped: Set(),
    history: History.new(),
  }

  replies = good_replies(museum).flat_map(good => troubles.map(it => it.reply()) + [good])
  with Http = web.FakeHttp { replies } {
    museums = Museums { cleveland: cleveland.configured(), chicago: chicago.configured() }
    expect make(museums, plan, (_, _) => {}).hands[0].size == 1

    // No try is counted against a budget that other calls could have used up.
    expect Http.count_try never called
  }
}
