// Follows the example in README.md, which has to hold on whatever day someone tries it.
import test_tabs { BrowserTab, css, open_tab, role }
import server/scenarios { checkpoint }
import ./helpers { figures, mailed_code, sign_in_by_form, wait_until }
import ./main { play }

fn post_office_hours(tab: BrowserTab, city: Str, zone_name: Str) {
  tab.click("Post my hours")
  tab.type("Time zone", city)
  tab.click(role(:option, zone_name))
  tab.click("Save hours")
}

test "the README's example leads from a new server to a plan" with scenarios, test_tabs {
  set_time_limit(2m)
  (now, next_friday, thursday, wednesday) = each(
    ("03-01 09:30", "2027-03-12", "Thu, Mar 11, 5:00 PM", "Wed, Mar 10, 5:00 PM"),
    ("07-04 22:00", "2027-07-09", "Thu 5:00 PM", "Wed 5:00 PM"),
  )

  play(() => {
    wait_until(now)
    (mine, since) = (open_tab("/"), checkpoint())
    sign_in_by_form(mine, "admin", "a-password")
    post_office_hours(mine, "London", "Europe/London")
    mine.click("People")
    mine.type("Their name", "Kei")
    mine.type("Their email", "kei@example.com")
    mine.click("Invite")

    theirs = open_tab("/reset#{mailed_code("kei", since)}", browser: "private")
    theirs.type("Password", "another-password")
    theirs.click("Set password")
    theirs.click("Sign in with it")
    sign_in_by_form(theirs, "kei", "another-password")
    post_office_hours(theirs, "Tokyo", "Asia/Tokyo")

    mine.click("Board")
    mine.type("Deadline", next_friday)
    mine.click(css("a.fit"))
    expect figures(mine)[1] == thursday
    expect mine.texts(css(".last-calls strong"))[..2] == [thursday, wednesday]
    answers = mine.texts(css("tbody td:last-child small"))
    expect answers.size >= 4 and answers.all(it => it.ends_with("10:00 AM for them"))
  })
}
