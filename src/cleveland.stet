// The Cleveland Museum of Art's Open Access API. A search can be read from any offset.
import json
import settings
import web
import ./categories { Category, Medium }
import ./reuse
import ./service { Page, page_size, text_of }
import ./works { Work }

const own_images: Url = "https://openaccess-cdn.clevelandart.org"
const own_image_site = web.site(own_images)

pub type Service { api: web.Client, pub readonly images: web.Client }

pub fn configured() -> Service {
  api: Url = settings.url("CLEVELAND_URL") else "https://openaccess-api.clevelandart.org/api"
  images: Url = settings.url("CLEVELAND_IMAGES_URL") else own_images
  Service { api: service.client(api), images: service.client(images) }
}

table type_name(medium: Medium) -> Str {
  :drawing    => "Drawing"
  :painting   => "Painting"
  :print      => "Print"
  :photograph => "Photograph"
  :sculpture  => "Sculpture"
}

const fields = "id,share_license_status,copyright,title,creators,creation_date,"
  + "creation_date_earliest,technique,creditline,url,images"

fn Service.ask(self, category: Category, skip: Size, limit: Size) -> json.Doc {
  // The API doesn't say whether its bounds are included, so this asks for a year more at each end.
  // The draw checks each work's own year.
  after = Int(category.period.first) - 1
  before = Int(category.period.last) + 1
  kind = type_name(category.medium)
  @api.get(
    "/artworks/?cc0=1&has_image=1&type={kind}&created_after={after}&created_before={before}&skip={skip}&limit={limit}&fields={fields}"
  ).json()
}

pub data Search { category: Category, total: Size }

pub fn Service.search(self, category: Category) -> Search {
  reply = @ask(category, 0, 1)
  Search { category, total: service.count_of(reply.at("info").at("total")) }
}

pub fn Service.page_holding(self, search: Search, position: Size) -> Page {
  require position < search.total
  claim if succeeds { result.start <= position < result.start + result.works.size }

  start = position - position % page_size
  reply = @ask(search.category, start, page_size)
  found = reply.at("data").list(record => @read_work(record))
  service.check_page(search.total, start, reply.at("info").at("total").int(), found.size)
  Page { start, works: found }
}

fn Service.read_work(self, record: json.Node) -> Work {
  claim if succeeds {
    (result.terms == :public_domain)
      == (record.at("share_license_status").as_text() == "CC0"
        and reuse.is_null_or_blank(record.at("copyright"))
        and not reuse.mentions_copyright(result.credit))
  }

  credit = text_of(record.at("creditline"))
  is_marked_free = record.at("share_license_status").as_text() == "CC0"

  creators = record.at("creators")
  makers = creators.as_list()?.map(creator => attribution_to(creator)) else []
  image = text_of(record.at("images").at("web").at("url"))
  Work {
    museum: :cleveland,
    id: record.at("id").int(),
    terms: reuse.terms_of(is_marked_free, record.at("copyright"), credit),
    title: text_of(record.at("title")),
    artist: name_of(creators.item(0)),
    attribution: makers.filter(maker => not maker.is_empty()).join("; "),
    year_begun: record.at("creation_date_earliest").as_int(),
    date: text_of(record.at("creation_date")),
    technique: text_of(record.at("technique")),
    credit,
    page_address: text_of(record.at("url")),
    image_address: @mirrored(image) else image,
  }
}

// A creator is described as in "Albrecht Dürer (German, 1471–1528)".
fn name_of(creator: json.Node) -> Text {
  works.without_asides(text_of(creator.at("description")).cut_last('(').0)
}

fn attribution_to(creator: json.Node) -> Text {
  "{text_of(creator.at("qualifier"))} {name_of(creator)}".trim()
}

// Records name the museum's own image host, even when a mirror stands in for it.
fn Service.mirrored(self, address: Str) -> Text? {
  @images.site.address_of(try own_image_site.path_to(try web.escape_reference(address)))
}
