// The link to where people pay. This is none unless it's a whole https address.
pub fn href(link: Str) -> Href? {
  if link.trim().lower_ascii().starts_with("https://") { safe_href(link) } else { none }
}

expect href(each("https://pay.example/imogen?tier=2", " HTTPS://pay.example ")) is not none
expect href(each("http://pay.example", "pay.example", "/pay", "javascript:alert(1)")) is none

expect href(each("https://", "https:///pay", "https://pay me", "https://bank.example@pay.example"))
  is none
