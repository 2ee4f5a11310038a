import test_tabs { css, open_tab }
import server/scenarios { TestClient, anonymous, becomes_true }
import ./helpers { join_by_form, joined, noon, signed_in, with_cy }
import ./main { play }

with scenarios, test_tabs

test "the author fills in the title page, and a visitor sees it" {
  play(() => {
    (desk, visitor) = (signed_in("author").open_tab("/"), open_tab("/"))
    expect visitor.is_visible("An untitled serial")
    desk.click("Edit title page")
    desk.type("Title", " ")
    desk.click("Save")
    expect desk.is_visible("Enter a title of up to 120 characters.")

    desk.type("Title", "The Salt Road")
    desk.type("Pen name", "Imogen Vale")
    desk.type("Blurb", "A map of a drowned country.")
    desk.click("Save")
    expect becomes_true(5s, () => visitor.is_visible("The Salt Road"))
    expect visitor.texts(css(".byline, .blurb"))
      == ["by Imogen Vale", "A map of a drowned country."]
  })
}

test "a blurb outlasts Escape and a reload, until it's saved or canceled" {
  play(() => {
    tab = signed_in("author").open_tab("/")
    tab.click("Edit title page")
    tab.type("Blurb", "A map of a drowned country.")
    if each(true, false) { tab.press("escape") } else { tab.reload() }
    tab.click("Edit title page")
    expect tab.value("Blurb") == "A map of a drowned country."
    tab.click("Save")

    tab.click("Edit title page")
    tab.type("Blurb", "A second thought.")
    tab.click("Cancel")
    expect not tab.screen().contains("A second thought.")
    tab.click("Edit title page")
    expect tab.value("Blurb") == "A map of a drowned country."
  })
}

const link_field = "Link to where people pay (optional)"

test "her https link is shown beside the tiers and wherever renewing is, until she clears it" {
  play(() => {
    (author, cy) = with_cy()
    noon("03-31")
    desk = author.open_tab("/")
    desk.click("Edit title page")
    desk.type(link_field, each("http://pay.example", "javascript:alert(1)"))
    desk.click("Save")
    expect desk.texts(css(".field-error")) == ["Enter a link that begins with https://."]
    link = "https://pay.example/imogen?for=salt"
    desk.type(link_field, link)
    desk.click("Save")
    desk.close()

    expect pay_links(anonymous(), "/", ".tiers") == [link]
    for address in ["/", "/read/19", "/read/20"] {
      expect pay_links(cy, address, ".renewal") == [link]
    }

    noon("04-10")
    expect pay_links(cy, "/", ".support") == [link]

    later = author.open_tab("/")
    later.click("Edit title page")
    later.type(link_field, "")
    later.click("Save")
    expect pay_links(cy, "/", "main").is_empty()
  })
}

fn pay_links(reader: TestClient, address: Str, within: Str) -> List<Text> {
  (tab, target) = (reader.open_tab(address, browser: "reader's"), css("{within} .pay"))
  links = tab.texts(target).filter_map(_ => tab.attribute(target, "href"))
  tab.close()
  links
}

test "a reader can't edit the title page" {
  play(() => {
    ann = joined("ann")
    expect not ann.open_tab("/").is_visible("Edit title page")
    page = ann.send(Server.book.title_page())
    change = Edit.of(page, TitlePage { ..page, title: "Mine" })
    expect ann.send(Server.book.update(change)) fails e and e.kind is :forbidden
  })
}

test "joining leads back to the book, and a sign-out clears every tab" {
  play(() => {
    tab = open_tab("/")
    tab.click("Sign in or join")
    join_by_form(tab, "ann")
    expect tab.address() == "/" and tab.is_visible("ann")
    open_tab("/account").click("Sign out")
    expect tab.is_visible("Sign in or join") and not tab.is_visible("ann")
  })
}
