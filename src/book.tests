import test_tabs { css, open_tab }
import server/scenarios { becomes_true }
import ./account { join_by_form, joined, signed_in }
import ./main { play }

with scenarios, test_tabs

test "the author fills in the title page, and a visitor sees it" {
  play(() => {
    (desk, visitor) = (signed_in("author").open_tab("/"), open_tab("/"))
    expect visitor.is_visible("An untitled serial")
    desk.click("Edit title page")
    desk.type("Title", " ")
    desk.click("Save")
    expect desk.is_visible("Enter a title of up to 120 characters.")

    desk.type("Title", "The Salt Road")
    desk.type("Pen name", "Imogen Vale")
    desk.type("Blurb", "A map of a drowned country.")
    desk.click("Save")
    expect becomes_true(5s, () => visitor.is_visible("The Salt Road"))
    expect visitor.texts(css(".byline, .blurb"))
      == ["by Imogen Vale", "A map of a drowned country."]
  })
}

test "a blurb outlasts Escape and a reload, until it's saved or canceled" {
  play(() => {
    tab = signed_in("author").open_tab("/")
    tab.click("Edit title page")
    tab.type("Blurb", "A map of a drowned country.")
    if each(true, false) { tab.press("escape") } else { tab.reload() }
    tab.click("Edit title page")
    expect tab.value("Blurb") == "A map of a drowned country."
    tab.click("Save")

    tab.click("Edit title page")
    tab.type("Blurb", "A second thought.")
    tab.click("Cancel")
    expect not tab.screen().contains("A second thought.")
    tab.click("Edit title page")
    expect tab.value("Blurb") == "A map of a drowned country."
  })
}

test "a reader can't edit the title page" {
  play(() => {
    ann = joined("ann")
    expect not ann.open_tab("/").is_visible("Edit title page")
    page = ann.send(Server.book.title_page())
    change = Edit.of(page, TitlePage { ..page, title: "Mine" })
    expect ann.send(Server.book.update(change)) fails e and e.kind is :forbidden
  })
}

test "joining leads back to the book, and a sign-out clears every tab" {
  play(() => {
    tab = open_tab("/")
    tab.click("Sign in or join")
    join_by_form(tab, "ann")
    expect tab.address() == "/" and tab.is_visible("ann")
    open_tab("/account").click("Sign out")
    expect tab.is_visible("Sign in or join") and not tab.is_visible("ann")
  })
}
