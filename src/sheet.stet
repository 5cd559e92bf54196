// A student's page: each image with its caption and credit.
import markup
import ./categories { Category }
import ./picks { Pick }

const style: Html = embed "style.html"

pub fn image_name(pick: Pick) -> Text { "{pick.work.record_id()}.jpg" }

// `per_student` is how many works a full category gives each student.
pub fn page(student: Str, hand: [Pick], categories: [Category], per_student: Int) -> Html {
  figures = hand.map(pick => figure(pick, categories[pick.category]))
  var notes = List<Html>()
  for index, category in categories {
    share = hand.count(pick => pick.category == index)
    if share < per_student {
      notes.push("<p>{category.title()} ran short, so you have {share} of {per_student}.</p>\n")
    }
  }

  """
    <!doctype html>
    <html lang="en">
    <meta charset="utf-8">
    <meta name="viewport" content="width=device-width, initial-scale=1">
    <title>Study set for {student}</title>
    {style}
    <h1>Study set for {student}</h1>
    <main>
    {figures}</main>
    <footer>
    {notes}<p>The museums offer these images under CC0, so you may copy and reuse them.</p>
    </footer>

    """
}

fn figure(pick: Pick, category: Category) -> Html {
  work = pick.work
  title = work.shown_title()
  maker =
    [work.attribution, work.artist].first_where(name => not name.is_empty()) else "Artist unknown"
  museum: Html = if work.page_address.is_empty() {
    "{work.museum.title}"
  } else {
    "<a href='{work.page_address}'>{work.museum.title}</a>"
  }

  """
    <figure>
    <a href="./{image_name(pick)}"><img src="./{image_name(pick)}" alt="{title}"></a>
    <figcaption>
    <p class="category">{category.title()}</p>
    <p><cite>{title}</cite>{after_comma(work.date)}</p>
    <p>{maker}</p>
    <p>{work.technique}</p>
    <p class="credit">{museum}{after_comma(work.credit)}</p>
    </figcaption>
    </figure>

    """
}

fn after_comma(text: Str) -> Text {
  if text.is_empty() { "" } else { ", {text}" }
}
