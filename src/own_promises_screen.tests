import calls { Edit }
import test_tabs { css }
import server/scenarios { wait }
import ./check_ins
import ./helpers { monday, own_words, quartet, seated, trio_with_promise, watched_promise }
import ./main { play }
import ./promising

with scenarios, test_tabs

test "a member promises for this week, and then for the next" {
  play(() => {
    tab = seated("Ann").open_tab("/")
    tab.type("I promise to…", " ")
    tab.click("Make my promise")
    expect tab.is_visible("Write a promise of up to 280 characters.")
    tab.type("I promise to…", "Run twice")
    tab.click("Make my promise")
    expect tab.has_text(css(".promise"), "Due Sun 11:59")

    tab.click("Plan next week")
    tab.type("I promise to…", "Swim")
    tab.click("Make my promise")
    expect tab.texts(css(".words")) == ["Run twice", "Swim"]
    expect tab.texts(css(".promise .badge")) == ["This week", "Next week"]
    expect tab.texts(css(".promise .week")) == ["Mar 1 – Mar 7", "Mar 8 – Mar 14"]
    expect not tab.is_visible("Plan next week")
  })
}

test "the limits on a goal, a promise and a note count letters, and not bytes" {
  play(() => {
    (ann, bo, _, _) = quartet()
    tab = bo.open_tab("/")
    tab.click("Set a goal")
    for (field, button, limit, refusal) in [
      ("What are you working toward?", "Save goal", 120, "Keep it to 120 characters."),
      ("I promise to…", "Make my promise", 280, "Write a promise of up to 280 characters."),
      ("Note", "Send note", 500, "Write a note of up to 500 characters."),
    ] {
      tab.type(field, "é".repeat(limit + 1))
      tab.click(button)
      expect tab.is_visible(refusal)
      tab.type(field, "é".repeat(limit))
      tab.click(button)
      expect not tab.is_visible(refusal)
    }

    expect ann.open_tab("/").texts(css("#theirs .written"))
      == ["é".repeat(120), "é".repeat(280), "é".repeat(500)]
  })
}

test "a member skips this week, and the promise is made once on a bad network" {
  play(() => {
    tab = seated("Ann").open_tab("/")
    tab.type("I promise to…", "Swim")
    tab.click("Next week, Mar 8 – Mar 14")
    tab.set_network(each(:lost_request(1), :lost_reply(1)))
    tab.click("Make my promise")
    wait(45s)
    expect tab.texts(css(".promise .badge")) == ["Next week"] and tab.value("I promise to…") == ""
  })
}

test "a member reports, takes that back, rewords and withdraws" {
  play(() => {
    (_, bo, _) = trio_with_promise()
    tab = bo.open_tab("/")
    tab.click("I missed it")
    tab.click("I did it")
    expect tab.texts(css("[aria-pressed=true]")) == ["I did it"]
    wait(1s)
    tab.click("I did it")
    expect tab.count(css("[aria-pressed=true]")) == 0

    tab.click("Reword")
    tab.type("New words", "Run once")
    tab.click("Save")
    expect tab.texts(css(".words")) == ["Run once"]
    tab.click("Withdraw")
    tab.click("Withdraw it")
    expect own_words(bo).is_empty() and tab.is_visible("Make my promise")
  })
}

test "a member who is rewording when their watcher checks in is told why it's too late" {
  play(() => {
    (ann, bo, _) = trio_with_promise()
    tab = bo.open_tab("/")
    tab.click("Reword")
    tab.type("New words", "Run once")
    ann.send(Server.check_ins.write_note(watched_promise(ann), "Good luck!"))
    wait(3s)
    tab.click("Save")
    expect tab.is_visible("Your watcher has checked in, so the promise stands as it is.")
    tab.click("Cancel")
    expect tab.is_visible("Good luck!") and not tab.is_visible("Reword")
  })
}

test "a report that arrives late isn't put on a promise that has been reworded" {
  play(() => {
    (ann, bo, _) = trio_with_promise()
    phone = bo.open_tab("/")
    phone.set_network(:late_request(5s))
    phone.click("I missed it")
    _ = bo.send(Server.promising.reword(monday(0), Edit.of("Run twice", "Swim")))
    wait(40s)
    expect watched_promise(ann).value.report is none
    expect ann.send(Server.check_ins.mark(watched_promise(ann), :missed, none)) fails e
      and e.message == "They still have time to keep it."
  })
}
