// The example in README.md, step by step. Today is Monday, March 1, and it's just after 09:00.
import test_tabs { css, open_tab, role }
import server/scenarios { checkpoint }
import ./helpers { mailed_code, sign_in_by_form, wait_until }
import ./main { play }

test "an empty site gets a chapter that only a supporter can open, and a dry day"
    with scenarios, test_tabs {
  set_time_limit(2m)
  play(() => {
    (desk, since) = (open_tab("/"), checkpoint())
    desk.click("Sign in or join")
    sign_in_by_form(desk, "author", "a-password")
    expect desk.is_visible("Get ready to launch")

    desk.click("Readers")
    desk.click("Add a tier")
    desk.type("Name", "Friend")
    desk.type("Chapters ahead of free readers", "1")
    desk.click("Save tier")

    desk.click("Invite someone")
    desk.type("Their name", "Bo")
    desk.type("Their email", "bo@example.com")
    desk.click("Invite")
    desk.click("Change the tier of bo@example.com")
    desk.click(role(:radio, "Friend"))
    desk.click("Move")

    desk.click("Chapters")
    for i, title in ["One", "Two", "Three"] {
      desk.click("New chapter")
      desk.type("Title", title)
      desk.type("Text", "The sea left.")
      desk.click("Queue as chapter {i + 1}")
    }

    desk.click("Schedule")
    for day in ["Mon", "Wed", "Thu", "Sat", "Sun"] { desk.click(day) }
    desk.type("Time", "09:03")
    desk.type("Start on", "2027-03-01")
    desk.click("Save schedule")
    wait_until("2027-03-01T09:04")

    private = open_tab("/read/2", browser: "private")
    expect private.texts(css(".waiting .eyebrow, .when"))
      == ["Chapter 2 opens for you", "Tuesday, March 2, 2027"]

    private.visit("/reset#{mailed_code("bo", since)}")
    private.type("Password", "a-long-password")
    private.click("Set password")
    private.click("Sign in with it")
    sign_in_by_form(private, "bo", "a-long-password")
    private.visit("/read/2")
    expect private.texts(css("h1, .prose p")) == ["Two", "The sea left."]

    desk.click("Desk")
    expect desk.is_visible("Your queue runs dry on Wednesday, March 3, 2027")
  })
}
