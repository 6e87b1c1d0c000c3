import tasks
import test_tabs { css }
import server/scenarios { kill, start, wait }
import ../share/day_hours { clock }
import ./helpers {
  Watcher, day, disable, entered, first_card, invited, needing_from_bo, needing_from_maria, seen_on,
  signed_in, teammate, wait_until, watching,
}
import ./main { play }
import ./watches
import ./watch_plan

with scenarios

fn Watcher.times(self) -> List<Entered> {
  @card().steps.map(it => Entered { date: it.local.date, clock: it.local.time })
}

test "a step is in the last seven days, in order, and outlasts a restart" {
  play(() => {
    watch = needing_from_maria(2)
    wait_until("03-01 10:00")
    expect watch.record("03-01 10:01") fails e and e.message == "That time is in the future."
    expect watch.record("02-22 09:59") fails e and e.message == "That time is over seven days ago."
    watch.record("02-22 10:00")
    expect watch.times() == [entered("02-22 10:00")]
    watch.undo()
    expect watch.undo() fails e and e.message == "There's no step to undo."

    watch.record("03-01 09:00")
    expect watch.record("03-01 08:59") fails e
      and e.message == "That time is before the previous step."
    watch.record("03-01 09:20")  // Maria is off.
    watch.record("03-01 09:20")
    watch.record()
    expect watch.record() fails e and e.message == "You have all the answers that you need."
    kill()
    start([])
    expect watch.times() == ["09:00", "09:20", "09:20", "10:00"].map(it => entered("03-01 {it}"))
  })
}

test "a step's time is on the owner's clock, and the calendar's ends are refused" {
  play(() => {
    ((ann, _), (_, bo_id)) = (teammate("ann", "Asia/Tokyo"), teammate("bo", "UTC"))
    ann.send(watching("Budget", bo_id, "2027-03-05T17:00:00Z"))
    seen = seen_on(first_card(ann))
    for (date, hour) in [("0001-01-01", "00:00"), ("9999-12-31", "23:59")] {
      far = Entered { date: day(date), clock: clock(hour) }
      expect ann.send(Server.steps.record(seen, far)) fails e and e.kind is :invalid
    }

    ann.send(Server.steps.record(seen, entered("03-01 17:30")))
    expect first_card(ann).steps[0].minute == minute_of(Clock.now()) - 30
  })
}

test "after the deadline, steps up to it can still be recorded and undone" {
  play(() => {
    watch = needing_from_maria(1)
    wait_until("03-06 12:00")
    watch.record("03-05 14:00")
    expect watch.record("03-05 17:01") fails e and e.message == "That time is after the deadline."
    expect watch.record() fails e and e.message == "That time is after the deadline."
    watch.record("03-05 17:00")
    watch.undo()
    expect watch.times() == [entered("03-05 14:00")]
  })
}

test "you can't need fewer answers than the questions that you've recorded" {
  play(() => {
    watch = needing_from_maria(3)
    for _ in 0..each(3, 4) { watch.record() }
    expect watch.need(1) fails e
      and e.message == "You've recorded 2 questions, so you need at least 2 answers."
    watch.need(2)
    expect watch.card().answers == 2
    expect watch.ann.send(Server.steps.set_answers(watch.id, Edit.of(3, 5))) fails e
      and e.code == "changed_elsewhere"
  })
}

test "out-of-date steps are refused, even if there are still as many" {
  play(() => {
    watch = needing_from_maria(2)
    watch.record("03-01 08:00")
    stale = seen_on(watch.card())
    if each(false, true) { watch.undo() }
    watch.record("03-01 08:30")
    before = watch.times()
    for call in [Server.steps.record(stale, none), Server.steps.undo(stale)] {
      expect watch.ann.send(call) fails e and e.code == "changed_elsewhere"
    }

    expect watch.times() == before
  })
}

test "of several screens that record or undo at once, only one succeeds" {
  play(() => {
    watch = needing_from_maria(3)
    watch.record()
    watch.record()
    seen = seen_on(watch.card())
    replies = tasks.map_index(6, i => {
      call = if i % 2 == 0 { Server.steps.record(seen, none) } else { Server.steps.undo(seen) }
      watch.ann.post_call(call).status()
    })

    expect replies.count(it => it == 200) == 1
    expect watch.times().size == if (replies.find(200) else never) % 2 == 0 { 3 } else { 1 }
  })
}

test "to anyone else, a watch's plan and steps are like those of one that doesn't exist" {
  play(() => {
    watch = needing_from_bo(3)
    watch.record()
    before = watch.card()
    for other in [watch.colleague, invited("lee", :lead).0, signed_in("admin")] {
      for id in [watch.id, "none"] {
        seen = Seen.of(Progress { ..seen_on(before).value, id })
        missing = calls.not_found("You aren't watching that deadline.")
        for reply in [
          other.post_call(Server.watch_plan.by_id(id)),
          other.post_call(Server.steps.record(seen, none)),
          other.post_call(Server.steps.undo(seen)),
          other.post_call(Server.steps.set_answers(id, Edit.of(3, 4))),
        ] {
          expect reply.status() == 404 and reply.contains(missing.message)
        }
      }
    }

    expect watch.card() == before
  })
}

// ## Through the page

test "steps are recorded and undone from the card, once each whatever the network does"
    with test_tabs {
  play(() => {
    watch = needing_from_bo(1)
    tab = watch.ann.open_tab("/")
    expect tab.texts(css(".step-buttons button")) == ["I asked", "Answers needed"]
    tab.click("I asked: Budget")
    expect (tab.value("Date"), tab.value("Time, on your clock")) == ("2027-03-01", "09:00")
    wait(150s)
    expect tab.value("Time, on your clock") == "09:02"
    tab.set_network(each(:ok, :lost_reply(1), :repeat(5s)))
    tab.click("Record")
    wait(45s)
    tab.set_network(:ok)
    expect watch.times() == [entered("03-01 09:02")]

    tab.click("They answered: Budget")
    tab.type("Time, on your clock", "09:30")
    tab.click("Record")
    expect tab.has_text(css("dialog"), "That time is in the future.")
    wait(30m)  // What was typed stays, even as the clock goes past it.
    tab.click("Record")
    expect watch.times() == [entered("03-01 09:02"), entered("03-01 09:30")]
    expect tab.texts(css(".step-buttons button")) == ["Undo", "Answers needed"]

    tab.click("Undo: Budget")
    expect tab.is_visible("They answered, Mon 9:30 AM")
    tab.click(css("dialog button", text: "Undo"))
    expect watch.times() == [entered("03-01 09:02")] and tab.is_visible("0 of 1")
  })
}

test "the answers needed are changed from the card" with test_tabs {
  play(() => {
    watch = needing_from_maria(3)
    for _ in 0..4 { watch.record() }
    tab = watch.ann.open_tab("/")
    tab.click("Answers needed: Budget")
    for (typed, why) in [("1", "at least 2 answers."), ("6", "Choose from 1 to 5 answers.")] {
      tab.type("Answers you need", typed)
      tab.click("Save")
      expect tab.has_text(css("dialog"), why)
    }

    tab.type("Answers you need", "2")
    tab.click("Save")
    expect tab.is_visible("2 of 2") and tab.is_visible("Done") and tab.count(css("dialog")) == 0
  })
}

test "a dialog that was opened before another screen's step can neither record nor undo"
    with test_tabs {
  play(() => {
    watch = needing_from_maria(2)
    watch.record("03-01 08:00")
    tab = watch.ann.open_tab("/")
    (opener, accept) = each(("They answered: Budget", "Record"), ("Undo: Budget", "Undo"))
    tab.click(opener)
    watch.record("03-01 08:20")
    wait(5s)
    tab.click(css("dialog button", text: accept))
    expect tab.screen().contains("These steps were changed on another screen.")
    expect tab.count(css("dialog")) == 0 and tab.is_visible("1 of 2")
    expect watch.times() == [entered("03-01 08:00"), entered("03-01 08:20")]
  })
}

test "in the second coming of a repeated hour, a step that's left at now isn't put an hour back"
    with test_tabs {
  set_time_limit(2m)
  play(() => {
    wait_until("10-31 01:30")  // This is UTC. London's clocks went back half an hour ago.
    watch = needing_from_bo(1, due: "2027-11-05T17:00:00Z")
    tab = watch.ann.open_tab("/")
    tab.click("I asked: Budget")
    tab.click("Record")
    expect watch.card().steps[0].local.coming == :again(60)
  })
}

test "a watch that has steps isn't removed without asking" with test_tabs {
  play(() => {
    watch = needing_from_maria(2)
    watch.record()
    tab = watch.ann.open_tab(each(Text("/"), "/watch/{watch.id}"))
    tab.click("Stop watching Budget")
    tab.click("Cancel")
    expect watch.times().size == 1
    tab.click("Stop watching Budget")
    tab.click("Stop watching")
    expect watch.ann.send(Server.watches.mine()).is_empty() and tab.address() == "/"
  })
}

test "a screen that hasn't seen a watch's steps still removes it" with test_tabs {
  play(() => {
    watch = needing_from_maria(2)
    tab = watch.ann.open_tab("/")
    tab.set_network(:late_request(5s))
    tab.click("Stop watching Budget")
    watch.record()
    expect watch.times().size == 1
    wait(10s)
    expect watch.ann.send(Server.watches.mine()).is_empty()
  })
}

test "steps are still recorded after the colleague has left, and the last answer makes it done" {
  play(() => {
    watch = needing_from_maria(1)
    disable(watch.colleague_id)
    watch.record()
    expect watch.card().outlook is :colleague_left
    watch.record()
    expect watch.card().outlook is :done
  })
}
