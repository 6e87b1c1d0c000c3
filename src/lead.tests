import tasks
import test_tabs { css }
import server/scenarios { becomes_true, kill, start }
import ./helpers { confirm_hours, invited, post_hours, signed_in, teammate, wait_until }
import ./main { play }
import ./people

with scenarios

test "a lead sees who hasn't confirmed this week, apart from anyone who has left" with test_tabs {
  play(() => {
    ((ann, _), (bo, _)) = (teammate("ann", "Asia/Tokyo"), teammate("bo", "America/New_York"))
    (_, leaver_id) = teammate("cy", "UTC")
    wait_until("03-08 09:00")
    post_hours(ann, "Asia/Tokyo", "10:00-18:00")
    (lee, _) = invited("lee", :lead)
    _ = lee.send(Server.people.set_disabled(leaver_id, true))

    tab = lee.open_tab("/team")
    expect tab.is_visible("3 of 4 still to confirm their hours this week.")
    expect tab.texts(css("tbody :is(th, td)"))
        .filter(text => text != "")
        .chunks(4)
        .map(row => row.join(" | "))
      == [
        "Admin | No hours yet | Never | None",
        "lee | No hours yet | Never | None",
        "bo | Not confirmed | Mon, Mar 1 | America/New York",
        "ann | Confirmed | Mon, Mar 8 | Asia/Tokyo",
      ]

    confirm_hours(bo)
    expect becomes_true(5s, () => tab.is_visible("2 of 4 still to confirm their hours this week."))
  })
}

test "a confirmation is dated on its owner's clock" {
  play(() => {
    _ = teammate("ann", "Pacific/Honolulu")  // It's still Sunday there.
    rows = signed_in("admin").send(Server.lead.confirmations())
    expect rows.first_where(it => it.name == "ann")?.confirmed_on == Date.parse("2027-02-28")
  })
}

test "a lead sets the reply time, within its limits, and it outlasts a restart" with test_tabs {
  play(() => {
    (lee, _) = invited("lee", :lead)
    tab = lee.open_tab("/team")
    expect tab.value("Minutes for a reply") == "60"
    tab.type("Minutes for a reply", "0")
    tab.click("Save reply time")
    expect tab.is_visible("Choose from 5 to 1,440 minutes.")
    tab.type("Minutes for a reply", "90")
    tab.click("Save reply time")
    kill()
    start([])
    expect lee.send(Server.lead.reply_minutes()) == 90
  })
}

test "of two leads who set the reply time at once, the second is told of the first" {
  play(() => {
    (leads, choices) = ([invited("lee", :lead).0, signed_in("admin")], [ReplyMinutes(30), 90])
    replies = tasks.map_index(2, i => {
      leads[i].post_call(Server.lead.set_reply_minutes(Edit.of(60, choices[i])))
    })

    expect replies.count(reply => reply.contains("changed_elsewhere")) == 1
    winner = replies.find_where(reply => reply.status() == 200) else never
    expect leads[0].send(Server.lead.reply_minutes()) == choices[winner]
  })
}

test "a member is offered none of this, and is refused if they try" with test_tabs {
  play(() => {
    (ann, _) = invited("ann")
    expect signed_in("admin").open_tab("/").is_visible("Team")
    expect not ann.open_tab("/").is_visible("Team")
    expect ann.send(Server.lead.confirmations()) fails e and e.kind is :forbidden
    expect ann.send(Server.lead.set_reply_minutes(Edit.of(60, 5))) fails e and e.kind is :forbidden
  })
}
