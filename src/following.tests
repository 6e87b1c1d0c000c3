// What a card says as its conversation goes on.
import test_tabs { css }
import server/scenarios
import ./exceptions
import ./helpers {
  Watcher, card_lines, confirm_hours, disable, needing_from_bo, needing_from_maria, other_hours,
  set_reply, signed_in, time_off, wait_until, watching,
}
import ./main { play }
import ./watches
import ./board
import ./plans

with scenarios, test_tabs

fn Watcher.says(self) -> List<Text> {
  tab = @ann.open_tab("/")
  lines = tab.texts(css(card_lines))
  tab.close()
  lines
}

test "a card goes from asking, to waiting, to following up, until there's too little time" {
  play(() => {
    watch = needing_from_bo(3)
    expect watch.says() == ["0 of 3", "Ask by Tue 5:00 PM"]
    watch.record()
    expect watch.says() == [
      "0 of 3",
      "Answer expected Mon 6:00 PM",
      "Needed by Wed 1:00 AM",
      "That's Tue 5:00 PM for them",
    ]

    wait_until("03-02 09:00")
    watch.record("03-01 18:00")
    expect watch.says() == ["1 of 3", "Follow up by Wed 5:00 PM"]
    for at in ["03-02 17:01", "03-03 17:00"] {
      wait_until(at)
      expect watch.says() == ["1 of 3", "Follow up by Wed 5:00 PM"]
    }

    wait_until("03-03 17:01")
    expect watch.says() == ["1 of 3", "You can only get 2 of the 3"]
  })
}

test "an answer is overdue once its minute has passed, and fits until it's needed" {
  play(() => {
    watch = needing_from_bo(3)
    watch.record()
    for (at, expected, verdict) in [
      ("03-01 18:00", "Answer expected Mon 6:00 PM", "Needed by Wed 1:00 AM"),
      ("03-01 18:01", "Answer overdue since Mon 6:00 PM", "Needed by Wed 1:00 AM"),
      ("03-02 09:00", "Answer overdue since Mon, Mar 1, 6:00 PM", "Needed by Wed 1:00 AM"),
      ("03-03 01:00", "Answer overdue since Mon, Mar 1, 6:00 PM", "Needed by Wed 1:00 AM"),
      ("03-03 01:01", "Answer overdue since Mon, Mar 1, 6:00 PM", "You can only get 2 of the 3"),
    ] {
      wait_until(at)
      expect watch.says()[1..3] == [expected, verdict]
    }
  })
}

test "a follow-up takes the reply time, unless you record that it was quicker" {
  play(() => {
    watch = needing_from_maria(2)
    wait_until("03-05 15:30")
    watch.record("03-05 13:00")
    watch.record("03-05 15:00")
    expect watch.says() == ["1 of 2", "Follow up by Fri 4:00 PM"]
    watch.undo()
    watch.record("03-05 15:01")
    expect watch.says() == ["1 of 2", "You can only get 1 of the 2"]
    watch.record()
    expect watch.says()[..3] == ["1 of 2", "Answer expected Fri 4:30 PM", "Needed by Fri 5:00 PM"]
  })
}

test "past working time is read from the hours and the reply time as they now stand" {
  play(() => {
    watch = needing_from_maria(1)
    wait_until("03-05 09:00")
    watch.record("03-04 21:30")
    expect watch.says()[1..3] == ["Answer expected Fri 2:30 PM", "Needed by Fri 5:00 PM"]
    set_reply(120)
    expect watch.says()[1..3] == ["Answer expected Fri 3:30 PM", "Needed by Fri 5:00 PM"]
    set_reply(240)
    expect watch.says() == ["0 of 1", "Answer not expected by the deadline", "No answer fits now"]

    set_reply(60)
    watch.ann.send(Server.exceptions.add(other_hours("2027-03-05", "09:00-13:00")))
    expect watch.says() == [
      "0 of 1",
      "Answer expected Fri 2:30 PM",
      "No answer fits now",
      "Answers count until Fri 1:00 PM, since that's your last moment at work before the deadline.",
    ]
  })
}

test "a card with every answer stays done, and comes last" {
  play(() => {
    watch = needing_from_maria(1)
    wait_until("03-06 12:00")
    watch.record("03-05 14:00")
    watch.ann.send(watching("Launch", watch.colleague_id, "2027-03-12T17:00:00Z"))
    expect watch.says() == ["0 of 1", "The deadline has passed", "0 of 1", "Ask by Fri 4:00 PM"]
    watch.record("03-05 17:00")
    expect watch.says() == ["0 of 1", "Ask by Fri 4:00 PM", "1 of 1", "Done"]
    disable(watch.colleague_id)
    expect watch.says() == ["0 of 1", "They've left the team", "1 of 1", "Done"]
  })
}

test "needing more answers reopens a card that's done, and the colleague's leaving stops it" {
  play(() => {
    watch = needing_from_maria(5)
    for _ in 0..4 { watch.record() }
    watch.need(2)
    expect watch.says() == ["2 of 2", "Done"]
    watch.need(3)
    expect watch.says() == ["2 of 3", "Follow up by Fri 4:00 PM"]
    disable(watch.colleague_id)
    watch.record()
    expect watch.says() == ["2 of 3", "They've left the team"]
  })
}

test "a card that's done still counts toward the twenty" {
  play(() => {
    watch = needing_from_maria(1)
    for _ in 0..2 { watch.record() }
    another = watching("More", watch.colleague_id, "2027-03-05T17:00:00Z")
    for _ in 0..19 { watch.ann.send(another) }
    expect watch.ann.send(another) fails e and e.message.contains("Remove one first.")
  })
}

test "a colleague who confirms their hours after time off doesn't become overdue" {
  set_time_limit(2m)
  play(() => {
    watch = needing_from_bo(1, due: "2027-03-19T17:00:00Z")
    watch.colleague.send(Server.exceptions.add(time_off("2027-03-01", "2027-03-12", "Surgery")))
    watch.record()
    expect watch.says()[1] == "Answer expected Mon, Mar 15, 5:00 PM"
    wait_until("03-12 12:00")
    before = watch.card()
    confirm_hours(watch.colleague)
    expect watch.card() == before and watch.says()[1] == "Answer expected Mon 5:00 PM"
  })
}

test "confirming doesn't change a card whose last step is as old as one can be" {
  set_time_limit(2m)
  play(() => {
    var watch = needing_from_bo(1)
    watch.colleague.send(Server.exceptions.add(time_off("2027-03-01", "2027-03-12")))

    // This step falls on Bo's first day off. The deadline is 30 days on, at 23:59 on Ann's clock.
    wait_until("03-09 00:00")
    watch.ann.send(watching("Audit", watch.colleague_id, "2027-04-08T22:59:00Z"))
    watch.id = watch.ann.send(Server.watches.mine())[1].id
    watch.record("03-02 00:00")
    wait_until("04-08 22:59")
    (ann, bo) = (signed_in("ann"), signed_in("bo"))
    before = ann.send(Server.watches.mine())
    expect before[1].expected is some(:overdue(since)) and "{since.date}" == "2027-03-15"
    for person in [ann, bo] { confirm_hours(person) }
    expect ann.send(Server.watches.mine()) == before
  })
}

test "the board's rows and an ordinary plan take no notice of steps" {
  play(() => {
    watch = needing_from_bo(3)
    overview = Server.board.overview(none, none, none)
    plan = Server.plans.with_colleague(watch.colleague_id, none, none)
    watch.record()
    wait_until("03-02 09:00")
    watch.record("03-01 18:00")
    with_steps = (watch.ann.send(overview), watch.ann.send(plan))
    watch.ann.send(Server.watches.remove(watch.id))
    expect (watch.ann.send(overview), watch.ann.send(plan)) == with_steps
  })
}
