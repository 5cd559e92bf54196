import ./categories { Period }
import ./works { Work }

const prints = Category { period: Period { first: 1400, last: 1599 }, medium: :print }

fn page_of(work: Work, per_student: Int = 1) -> Text {
  pick = Pick { work, artist_and_title: none, image_hash: "", category: 0 }
  page("Ann <3", [pick], [prints], per_student).text()
}

fn bare() -> Work { Work { museum: :chicago, id: 7, terms: :public_domain } }

test "a work has its image, caption and credit" {
  text = page_of(Work {
    ..bare(),
    title: "Hare",
    attribution: "after Dürer",
    date: "1502",
    technique: "Woodcut",
    credit: "Gift of Bo",
    page_address: "https://museum.example/7",
  })

  expect text.contains(`<img src="./chicago-7.jpg" alt="Hare">`)
  expect text.contains("<p><cite>Hare</cite>, 1502</p>\n<p>after Dürer</p>\n<p>Woodcut</p>")
  expect text.contains("'https://museum.example/7'>The Art Institute of Chicago</a>, Gift of Bo")
  expect not text.contains("ran short")
}

test "a bare record still credits its museum" {
  text = page_of(bare())
  expect text.contains("<cite>Untitled</cite></p>\n<p>Artist unknown</p>")
  expect text.contains(`<p class="credit">The Art Institute of Chicago</p>`)
}

test "a student is told of a short share" {
  expect page_of(bare(), 2).contains("Prints, 1400 to 1599 ran short, so you have 1 of 2.")
}

test "nothing from a museum or the roster can run as a script" {
  text = page_of(Work { ..bare(), title: `"><script>`, page_address: "javascript:alert(1)" })
  expect not text.contains("<script") and not text.contains("javascript:")
  expect text.contains("Ann &lt;3")
}
