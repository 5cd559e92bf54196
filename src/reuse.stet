// Whether a work is free to reuse. The rule is the same at both museums.
import json
import text_search
import unicode

// Anything short of the museum's plain word that a work is free to reuse is unclear.
pub type Terms = public_domain | unclear

// A copyright notice casts doubt on a work that's marked as free. Anything at all in the record's
// field for one counts, but in a credit line, only certain words do.
pub fn terms_of(is_marked_free: Bool, copyright_field: json.Node, credit: Str) -> Terms {
  if not is_marked_free or is_filled_in(copyright_field) or mentions_copyright(credit) {
    return :unclear
  }

  :public_domain
}

fn is_filled_in(field: json.Node) -> Bool {
  field.has_value() and not (field.as_text() is some(text) and text.is_blank())
}

// Each museum's `read_work` has a claim that uses this to check `is_filled_in`.
pub spec fn is_null_or_blank(node: json.Node) -> Bool {
  not node.has_value() or (node.as_text() is some(text) and text.is_blank())
}

const notice_wordings: List<Text> = ["©", "copyright", "all rights reserved"]

// A page shows any run of spaces or line breaks as one space, so that's how a credit is read.
pub fn mentions_copyright(credit: Str) -> Bool {
  plain = unicode.words(text_search.fold(credit)).join(" ")
  notice_wordings.any(wording => plain.contains(wording))
}
