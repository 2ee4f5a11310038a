import tasks
import test_tabs { BrowserTab, css }
import server/scenarios { TestClient, checkpoint, stored_rows, wait }
import ./helpers {
  addresses, date, id_of, invited, joined, last_open, list_of, mailed, mailed_code, moment, move_to,
  noon, previewed, save_list, serial_of, set_lead, signed_in, supporter, tier_named, use_link,
  wait_for_moment, with_cy, write_chapters,
}
import ./main { play }
import ./people

with scenarios, test_tabs

const five_people = """
  ann@example.com
  ann@example.com
    BO@EXAMPLE.COM\u{20}

  cy@example.com
  di@example.com
  Flo Marsh <flo@example.com>
  """

// It's April 10, when Friends have 15 chapters and Patrons have 22. Cy's support has ended.
fn april_tenth() -> TestClient {
  (author, _) = with_cy()
  _ = supporter(author, "ann", "Patron", through: "2027-04-15")
  _ = supporter(author, "bo", "Friend", through: "2027-04-30")
  _ = supporter(author, "di", "Patron", through: "2027-12-31")
  _ = supporter(author, "ed", "Friend")
  noon("04-10")
  author
}

// Everyone but the first author, in the order that they joined. One list's invitees have no order.
fn readers(author: TestClient) -> List<Text> {
  author.send(Server.people.list())[1..].map(it => {
    Support { tier_name, last_day, reach, .. } = it.support
    "{it.name} {tier_name} {last_day.map(day => Text("{day}")) else "-"} {reach}"
  })
}

const after_the_list: List<Text> = [
  "cy Patron 2027-05-10 22", "ann Patron 2027-05-10 22", "bo Patron 2027-05-10 22",
  "di Patron 2027-05-10 22", "ed Friend - 15", "Flo Marsh Patron 2027-05-10 22",
]

test "a list puts everyone on it in the tier, invites only who's new, and does nothing twice" {
  play(() => {
    author = april_tenth()
    (list, before, since) = (list_of(author, five_people), readers(author), checkpoint())
    seen = previewed(author, list)
    expect mailed(since).is_empty() and readers(author) == before

    author.send(Server.lists.confirm(seen, list))
    expect readers(author) == after_the_list and mailed(since) == ["flo@example.com"]
    save_list(author, list)
    expect readers(author) == after_the_list and mailed(since) == ["flo@example.com"]

    expect use_link(mailed_code("flo", since))
    flo = signed_in("flo")
    expect last_open(flo) == 22 and flo.send(Server.account.me())?.is_author == false
    noon("05-12")
    expect readers(author).filter(it => it.ends_with(" Free 2027-05-10 30")).size == 5
    expect readers(author)[4] == "ed Friend - 24"
  })
}

test "the preview puts first whoever would be moved down, or whose support would end sooner" {
  play(() => {
    author = april_tenth()
    everyone = ["flo", "cy", "bo", "ed", "ann", "di"].map(name => "{name}@example.com").join("\n")
    (tier, through, marked) = each(
      ("Patron", "", "flo cy bo ed ann di"),
      ("Patron", "2027-04-30", "ed! di! flo cy bo ann"),
      ("Patron", "2027-04-29", "bo! ed! di! flo cy ann"),
      ("Friend", "", "ann↓ di↓ flo cy bo ed"),
      ("Friend", "2027-04-30", "ed! ann↓ di↓! flo cy bo"),
    )

    effects = author.send(
      Server.lists.preview(list_of(author, everyone, tier: tier, through: through))
    ).effects
    expect effects
        .map(
          it => it.name
            + (if it.moves_down { "↓" } else { "" })
            + (if it.ends_sooner { "!" } else { "" })
        )
        .join(" ")
      == marked
  })
}

test "a list changes no name or role, enables nobody, and doesn't invite anyone again" {
  play(() => {
    author = serial_of(14)
    (_, (_, bo_id)) = (invited("pam", :author), invited("bo"))
    author.send(Server.people.set_disabled(bo_id, true))
    author.send(Server.people.invite("cy", "cy@example.com", :author))
    wait(1m)
    (before, since) = (author.send(Server.people.list()), checkpoint())
    list = list_of(author, before.map(it => "New Name <{it.email}>").join("\n"), through: "")
    save_list(author, list)
    expect author.send(Server.people.list()) == before.map(it => people.Person {
      ..it,
      support: Support { ..it.support, tier_id: list.tier_id, tier_name: "Patron" },
    })

    expect mailed(since).is_empty()
  })
}

test "a list that's refused moves, invites and mails nobody" {
  play(() => {
    author = april_tenth()
    good = list_of(author, "flo@example.com\n\nbo@example.com")
    (seen, before, since) = (previewed(author, good), readers(author), checkpoint())
    for (list, reason) in [
      (
        PastedList { ..good, text: "flo@example.com\n\nbo at example.com" },
        "Line 3 isn't an address.",
      ),
      (PastedList { ..good, text: addresses(1_001) }, "A list can have up to 1,000 people."),
      (PastedList { ..good, last_day: date("2027-04-09") }, "That day has already passed."),
      (PastedList { ..good, last_day: date("2032-04-11") }, "Choose a day in the next 5 years."),
      (PastedList { ..good, tier_id: "gone" }, "That tier has been removed."),
    ] {
      expect previewed(author, list) fails e and e.message.starts_with(reason)
      expect author.send(Server.lists.confirm(seen, list)) fails e and e.message.starts_with(reason)
    }

    expect readers(author) == before and mailed(since).is_empty()
  })
}

test "a line whose name hides an address refuses the list, and one that repeats its own doesn't" {
  play(() => {
    (author, _, _) = (serial_of(11), joined("ann"), joined("bo"))
    seen = previewed(author, list_of(author, "cy@example.com\nbo@example.com"))
    (before, since) = (readers(author), checkpoint())
    for line in [
      "Ann (ann@example.com), Bo <bo@example.com>",
      "'ann@example.com'; Bo <bo@example.com>",
      "ann@example.com/Bo <bo@example.com>",
    ] {
      list = list_of(author, "cy@example.com\n{line}")
      expect previewed(author, list) fails e and e.message.starts_with("Line 2 ")
      expect author.send(Server.lists.confirm(seen, list)) fails e
        and e.message.starts_with("Line 2 ")
    }

    expect readers(author) == before and mailed(since).is_empty()
    for name in ["ann@example.com", `"ANN@example.com"`, "'ann@example.com'", "@annreads"] {
      list = list_of(author, "cy@example.com\n{name} <ann@example.com>")
      expect author.send(Server.lists.preview(list)).effects.map(it => it.name) == ["cy", "ann"]
    }
  })
}

test "an address that's there twice, with its accent encoded in two ways, is one person" {
  play(() => {
    (author, _) = (serial_of(11), joined("ann"))
    if each(true, false) {
      author.send(Server.people.invite("zoë", "zoë@example.com", :reader))
    }

    list = list_of(author, "zoë@example.com\nzoe\u{308}@example.com\nann@example.com")
    expect author.send(Server.lists.preview(list)).effects.map(it => it.name) == ["zoë", "ann"]
    save_list(author, list)
    expect readers(author) == ["ann Patron 2027-05-10 0", "zoë Patron 2027-05-10 0"]
  })
}

test "an address may have a slash" {
  play(() => {
    author = serial_of(11)
    save_list(author, list_of(author, "a/b@example.com\nA/B@example.com"))
    expect readers(author) == ["a/b Patron 2027-05-10 0"]
  })
}

test "a list that a rule stops at the very end leaves no invitation behind" {
  play(() => {
    (author, _) = with_cy()
    list = list_of(author, "flo@example.com\ncy@example.com", tier: "Friend")
    wait_for_moment(moment("2027-03-05T09:00") - 5s)
    (rows, since) = (stored_rows("names") + stored_rows("memberships"), checkpoint())
    expect save_list(author, list) fails e and e.message.starts_with("A chapter is just going out.")
    expect stored_rows("names") + stored_rows("memberships") == rows
    expect readers(author).size == 1 and mailed(since).is_empty()
  })
}

test "a list of 1,000 new addresses is saved, and each gets one invitation" {
  set_time_limit(2m)
  play(() => {
    (author, since) = (serial_of(14), checkpoint())
    save_list(author, list_of(author, addresses(1_000)))
    expect readers(author).sorted()
      == List.filled_by(1_000, i => Text("r{i} Patron 2027-05-10 0")).sorted()
    expect mailed(since).sorted() == addresses(1_000).lines().map(line => Text(line)).sorted()
  })
}

test "a list is refused if a lead, or a listed reader's tier or last day, has changed" {
  play(() => {
    author = april_tenth()
    list = list_of(author, five_people)
    seen = previewed(author, list)
    match each("lead", "tier", "last day", "ended", "joined") {
      "lead" => set_lead(author, "Friend", 4)
      "tier" => move_to(author, "bo", "Patron", through: "2027-04-30")
      "last day" => move_to(author, "bo", "Friend", through: "2027-04-29")
      "ended" => noon("04-16")
      else => _ = joined("flo")
    }

    (before, since) = (readers(author), checkpoint())
    expect author.send(Server.lists.confirm(seen, list)) fails e and e.code == "changed_elsewhere"
    expect readers(author) == before and mailed(since).is_empty()
  })
}

test "a release, a new chapter or a move of someone who isn't listed doesn't stop it" {
  play(() => {
    author = april_tenth()
    list = list_of(author, five_people)
    seen = previewed(author, list)
    noon("04-13")
    write_chapters(author, 41, 41)
    move_to(author, "ed", "Free")
    author.send(Server.lists.confirm(seen, list))
    expect readers(author)[0] == "cy Patron 2027-05-10 23"
  })
}

test "of two lists that share a reader and are confirmed at once, just one is saved, and whole" {
  play(() => {
    (author, (partner, _)) = (with_cy(chapters: 11).0, invited("pam", :author))
    shared = each("cy", "new")
    hers = list_of(author, "al@example.com\n{shared}@example.com")
    theirs = list_of(author, "zo@example.com\n{shared}@example.com", tier: "Friend")
    requests = [
      author.new_call(Server.lists.confirm(previewed(author, hers), hers)),
      partner.new_call(Server.lists.confirm(previewed(partner, theirs), theirs)),
    ]

    simulate(only: [], () => {
      replies = tasks.map_index(2, i => requests[i].send())
      expect replies.count(reply => reply.contains("changed_elsewhere")) == 1
      (name, tier) = if replies[0].status() == 200 { ("al", "Patron") } else { ("zo", "Friend") }
      expect readers(author).filter(it => it.contains("2027-05-10")).sorted()
        == [name, shared].map(listed => "{listed} {tier} 2027-05-10 0").sorted()
    })
  })
}

test "only an author can preview or confirm a list" {
  play(() => {
    (author, cy) = with_cy(chapters: 11)
    list = list_of(author, "cy@example.com")
    expect previewed(cy, list) fails e and e.kind is :forbidden
    expect cy.send(Server.lists.confirm(previewed(author, list), list)) fails e
      and e.kind is :forbidden
  })
}

// ## The screen

fn paste(author: TestClient, text: Str, tier: Str = "Patron") -> BrowserTab {
  tab = author.open_tab("/desk/readers")
  tab.click("Paste a list")
  tab.type("People", text)
  tab.type("Tier", tier)
  tab.type("Last day of support", "2027-05-10")
  tab.click("Preview")
  tab
}

fn rows(tab: BrowserTab) -> List<Text> {
  tab.texts(css("tbody tr > *")).chunks(5).map(cells => cells.join(" | "))
}

test "she pastes a list, sees what would happen to each person, and confirms" {
  play(() => {
    author = april_tenth()
    before = readers(author)
    tab = paste(author, five_people)
    expect rows(tab) == [
      "di | di@example.com | Patron through Fri, Dec 31, 2027 | Ends sooner | none",
      "ann | ann@example.com | Patron through Thu, Apr 15, 2027 |  | none",
      "bo | bo@example.com | Friend through Fri, Apr 30, 2027 |  | chapters 16–22",
      "cy | cy@example.com | Free, was Patron through Wed, Mar 31, 2027 |  | chapters 20–22",
      "Flo Marsh | flo@example.com | No account | To be invited | chapters 13–22",
    ]

    expect tab.has_text(
      css(".summary"),
      "This puts 5 people in Patron through Mon, May 10, 2027. 1 person would be invited by mail.",
    )
    tab.click("Back to the list")
    expect tab.value("People") == five_people and readers(author) == before
    tab.click("Preview")
    tab.click("Confirm")
    expect tab.address() == "/desk/readers" and readers(author) == after_the_list
    tab.click("Paste a list")
    expect tab.value("People") == "" and not tab.screen().contains("flo@example.com")
  })
}

test "the preview marks a move down, and an account that stays disabled" {
  play(() => {
    author = april_tenth()
    author.send(Server.people.set_disabled(id_of(author, "bo"), true))
    tab = paste(author, "bo@example.com\nann@example.com\ned@example.com", tier: "Friend")
    expect rows(tab) == [
      "ann | ann@example.com | Patron through Thu, Apr 15, 2027 | Moves down | none",
      "ed | ed@example.com | Friend | Ends sooner | none",
      "bo | bo@example.com | Friend through Fri, Apr 30, 2027 | Stays disabled | none",
    ]
    expect tab.has_text(css(".alert.warning"), "2 people would move down")
  })
}

test "a line that isn't an address is named, and her text is still there" {
  play(() => {
    (author, since) = (serial_of(11), checkpoint())
    text = each("flo@example.com\n\nbo at example.com", "\n\nbo at example.com")
    tab = paste(author, text)
    expect tab.has_text(css(".field-error"), "Line 3 isn't an address.")
    expect tab.value("People") == text and not tab.is_visible("Confirm")
    tab.reload()
    expect tab.value("People") == text
    expect readers(author).is_empty() and mailed(since).is_empty()
  })
}

test "after another author's change she sees a new preview, and a lost reply saves it once" {
  set_time_limit(2m)
  play(() => {
    author = april_tenth()
    (partner, tab) = (invited("pam", :author).0, paste(author, five_people))
    since = checkpoint()
    is_screen_behind = each(true, false)
    if is_screen_behind { tab.set_network(:offline) }
    move_to(partner, "bo", "Friend", through: "2027-06-30")
    before = readers(author)
    if is_screen_behind { tab.set_network(:ok) } else { wait(5s) }
    tab.click("Confirm")
    expect tab.has_text(css("main"), "changed since")
    expect readers(author) == before and mailed(since).is_empty()
    expect rows(tab)[0]
      == "bo | bo@example.com | Friend through Wed, Jun 30, 2027 | Ends sooner | chapters 16–22"

    tab.set_network(
      each(:lost_reply(1), :lost_request(1), :repeat(5s)),
      only: "/_calls/lists/confirm",
    )
    tab.click("Confirm")
    expect mailed(since) == ["flo@example.com"] and tab.address() == "/desk/readers"
    expect readers(author).filter(it => not it.starts_with("pam")) == after_the_list
  })
}

test "if the tier is removed during the preview, she's told, and can go back to her text" {
  play(() => {
    author = serial_of(11)
    tab = paste(author, "flo@example.com")
    author.send(Server.tiers.remove(Seen.of(tier_named(author, "Patron"))))
    wait(5s)
    expect tab.is_visible("That tier has been removed.")
    tab.click("Confirm")
    expect tab.has_text(css(".form-error"), "changed since") and readers(author).is_empty()
    tab.click("Back to the list")
    expect tab.value("People") == "flo@example.com" and tab.value("Tier") == ""
  })
}

test "the preview's buttons line up with its text, and stand clear of the search box" {
  play(() => {
    tab = paste(april_tenth(), five_people)
    for width in [390, 1280] {
      tab.resize(width, 800)
      (back, confirm) = (tab.bounding_box("Back to the list"), tab.bounding_box("Confirm"))
      (summary, search) =
        (tab.bounding_box(css(".summary")), tab.bounding_box(css("[type=search]")))
      expect back.x == summary.x and confirm.y == back.y
      expect search.y - (confirm.y + confirm.height) >= 32.0
    }
  })
}
