import test_tabs { BrowserTab, css, role }
import server/scenarios
import ./helpers { add_day, noon, serial_of, take_break, wait_until }
import ./main { play }

with scenarios, test_tabs

// There are 14 chapters, so four releases. One has happened, and a break takes out March 9 and 12,
// so the others are on March 5, 16 and 19.
fn open_desk() -> BrowserTab {
  author = serial_of(14)
  take_break(author, "2027-03-09", "2027-03-12")
  wait_until("2027-03-03T12:00")
  author.open_tab("/desk")
}

test "the table has each tier's date for each chapter" {
  play(() => {
    tab = open_desk()
    expect tab.texts(css("#dates th")) == ["Chapter", "Patron", "Friend", "Free"]
    expect tab.count(css("#dates tbody tr")) == 13
    for (position, cells) in [
      (1, "2 Part 2 | Out | Out | Fri, Mar 5, 2027"),
      (3, "4 Part 4 | Out | Out | Fri, Mar 19, 2027"),
      (4, "5 Part 5 | Out | Fri, Mar 5, 2027 | Held back"),
      (5, "6 Part 6 | Out | Tue, Mar 16, 2027 | Held back"),
      (10, "11 Part 11 | Out | Held back | Held back"),
      (13, "14 Part 14 | Fri, Mar 19, 2027 | Held back | Held back"),
    ] {
      expect tab.texts(css("#dates tbody tr:nth-child({position}) > *")).join(" | ") == cells
    }
  })
}

test "each tier's bar shows what it has, what has a date and what's held back" {
  play(() => {
    tab = open_desk()
    expect tab.texts(css(".lane-name strong")) == ["Patron", "Friend", "Free"]
    expect tab.texts(css(".stretch.out")) == ["11", "4", "1"]
    expect tab.texts(css(".stretch.dated")) == ["14", "7", "4"]
    expect tab.texts(css(".stretch.held")) == ["14", "14"]
    expect tab.is_visible(role(:img, "Friend: 4 out, 3 with a date, 7 held back"))
    expect tab.attribute(css(".stretch.dated", text: "7"), "style")?.contains("flex-grow: 3")
      == true
  })
}

test "later in the book, the bars begin three chapters before free readers" {
  play(() => {
    author = serial_of(16)
    wait_until("2027-03-17T12:00")
    tab = author.open_tab("/desk")
    expect tab.attribute(css(".stretch.out", text: "5"), "style")?.contains("flex-grow: 3") == true
    expect tab.attribute(css(".stretch.out", text: "8"), "style")?.contains("flex-grow: 6") == true
  })
}

test "the calendar marks today, the releases, the break and the dry day" {
  play(() => {
    tab = open_desk()
    expect tab.texts(css(".month h3")) == ["March 2027", "April 2027", "May 2027"]
    expect tab.texts(css("time[aria-current]")) == ["3"]
    expect tab.texts(css("time.mark-release")) == ["2", "5", "16", "19"]
    expect tab.texts(css("time.mark-pause")) == ["9", "10", "11", "12"]
    expect tab.attribute(css("time.mark-dry"), "datetime") == "2027-03-23"
    expect tab.attribute(css("time.mark-dry"), "style")?.contains("grid-column: 2") == true
  })
}

// The four releases are on March 2, 3, 5 and 6, since a break takes out March 4.
test "the calendar marks each extra day that had a release, or may yet have one" {
  play(() => {
    author = serial_of(14)
    for day in ["03", "04", "06", "07", "20"] { add_day(author, "2027-03-{day}") }
    take_break(author, "2027-03-04", "2027-03-04")
    wait_until("2027-03-04T12:00")
    tab = author.open_tab("/desk")
    expect tab.texts(css("time.mark-release")) == ["2", "3", "5", "6"]
    expect tab.texts(css("time.extra")) == ["3", "6", "7", "20"]
    expect tab.texts(css("time.mark-dry")) == ["7"]
    for (day, tip) in [
      ("04", "Break"),
      ("05", "Release day"),
      ("06", "Extra release day"),
      ("07", "Extra day, on which the queue runs dry"),
      ("20", "Extra day, with no chapter"),
    ] {
      expect tab.attribute(css("time[datetime='2027-03-{day}']"), "data-tip") == tip
    }

    tab.close()
    wait_until("2027-03-08T12:00")
    expect author.open_tab("/desk").texts(css("time.extra")) == ["3", "6", "20"]
  })
}

test "the calendar ends with the dry day's month, or after six, whatever extra days follow" {
  play(() => {
    is_short = each(true, false)
    author = serial_of(if is_short { 40 } else { 100 })
    noon("03-10")
    add_day(author, "2027-10-31")
    tab = author.open_tab("/desk")
    months = tab.texts(css(".month h3")).join(" ").replace(" 2027", "")
    if is_short {
      expect months == "March April May June"
      expect tab.attribute(css("time.mark-dry"), "datetime") == "2027-06-15"
    } else {
      expect tab.is_visible("Your queue runs dry on Friday, January 7, 2028")
      expect months == "March April May June July August" and tab.count(css("time.mark-dry")) == 0
    }
  })
}
