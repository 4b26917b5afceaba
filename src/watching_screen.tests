import test_tabs { css }
import server/scenarios { becomes_true, wait }
import ./check_ins
import ./circle
import ./helpers { monday, quartet, seated, trio_with_promise, watched_promise }
import ./main { play }
import ./promising

with scenarios, test_tabs

test "a watcher reads a promise, hears that it's done, and marks it kept" {
  play(() => {
    (ann, bo, _) = trio_with_promise()
    (watcher, author) = (ann.open_tab("/"), bo.open_tab("/"))
    expect watcher.texts(css(".neighbor b")) == ["Cy", "Ann", "Bo"]
    expect watcher.texts(css("#theirs .words")) == ["Run twice"]
      and not watcher.is_visible("Mark missed")
    watcher.click("I've read it")
    wait(3s)
    author.type("Note", "One down")
    author.click("Send note")
    author.click("I did it")
    wait(3s)

    expect watcher.is_visible("Bo says they did it.")
    watcher.click("Mark kept")
    watcher.type("A last word", "Bravo")
    watcher.click("Yes, kept")
    expect becomes_true(5s, () => author.is_visible("Marked by Ann"))
    expect author.texts(css("#mine .badge")) == ["Kept"] and not author.is_visible("Send note")
    expect author.texts(css(".notes b")) == ["Ann", "You", "Ann"]
    expect author.texts(css(".notes p")) == ["I've read it, and I'm with you.", "One down", "Bravo"]
  })
}

test "last week's promise is marked missed, and leaves the screen three days later" {
  play(() => {
    (ann, _, _) = trio_with_promise()
    wait(24h * 7)
    tab = ann.open_tab("/")
    expect tab.texts(css("#theirs .badge")) == ["Waiting for a mark"]
    tab.click("Mark missed")
    tab.click("Yes, missed")
    expect tab.texts(css("#theirs .badge")) == ["Missed"]
    tab.close()
    wait(73h)
    expect ann.open_tab("/").count(css(".promise")) == 0
  })
}

test "a note is sent once, though its reply is lost" {
  play(() => {
    tab = trio_with_promise().0.open_tab("/")
    tab.type("Note", "How's it going?")
    tab.set_network(:lost_reply(1))
    tab.click("Send note")
    wait(45s)
    expect tab.texts(css(".notes p")) == ["How's it going?"]
  })
}

test "an inherited promise appears, without the note that was being typed to the leaver" {
  play(() => {
    (ann, bo, cy) = trio_with_promise()
    cy.send(Server.promising.make(monday(0), "Swim"))
    tab = ann.open_tab("/")
    tab.type("Note", "How was the run?")
    bo.send(Server.circle.leave())
    expect becomes_true(5s, () => tab.is_visible("Looking after Cy"))
    expect tab.texts(css("#theirs .words")) == ["Swim"] and tab.value("Note") == ""
  })
}

test "a leaver's note passes to the next watcher, and the promise still stands" {
  play(() => {
    (ann, bo, _, di) = quartet()
    bo.send(Server.promising.make(monday(0), "Run twice"))
    ann.send(Server.check_ins.write_note(watched_promise(ann), "Go on"))
    ann.send(Server.circle.leave())

    (watcher, author) = (di.open_tab("/"), bo.open_tab("/"))
    expect watcher.texts(css("#theirs .notes b, #theirs .notes p")) == ["Ann", "Go on"]
    expect watcher.is_visible("I've read it") and author.is_visible("Run twice")
    expect not author.is_visible("Reword") and not author.is_visible("Withdraw")
    expect not ann.open_tab("/").screen().contains("Go on")
  })
}

test "someone who is alone is told why they have nobody to watch" {
  play(() => {
    tab = seated("Ann").open_tab("/")
    expect tab.has_text(css("#theirs"), "You're the only one in the ring")
  })
}

test "an author owns up early, and the marked promise moves below the open one" {
  play(() => {
    (ann, bo, _) = trio_with_promise()
    bo.open_tab("/").click("I missed it")
    bo.send(Server.promising.make(monday(1), "Try again"))
    tab = ann.open_tab("/")
    expect tab.is_visible("Bo says they missed it.")
    tab.click("Mark missed")
    tab.click("Yes, missed")
    expect tab.texts(css("#theirs .badge")) == ["Next week", "Missed"]
  })
}

test "the reminder counts the promises whose week is over, until they're marked" {
  play(() => {
    (ann, bo, _) = trio_with_promise()
    bo.send(Server.promising.make(monday(1), "Swim"))
    early = ann.open_tab("/")
    expect not early.screen().contains("waiting for your mark")
    early.close()
    wait(24h * 14)
    tab = ann.open_tab("/")
    expect tab.is_visible("2 of Bo's promises are waiting for your mark")
    ann.send(Server.check_ins.mark(watched_promise(ann), :kept, none))
    expect becomes_true(5s, () => tab.is_visible("Bo's promise is waiting for your mark"))
    tab.click("Mark kept")
    tab.click("Yes, kept")
    expect not tab.screen().contains("waiting for your mark")
  })
}

// This runs in Chromium, since it needs a layout. The phone's bars cover 60 pixels at each end.
test "on a phone, a promise that waits for a mark shows at the top, which leads to it" {
  set_time_limit(2m)
  play(() => {
    (ann, _, _) = trio_with_promise()
    ann.send(Server.promising.make(monday(0), "Read"))
    wait(24h * 7)
    (tab, reminder) = (ann.open_tab("/"), "Bo's promise is waiting for your mark")
    tab.resize(390, 700)
    expect 60.0 < tab.bounding_box(reminder).y < 200.0 and tab.bounding_box("Mark kept").y > 700.0
    tab.click(reminder)
    expect becomes_true(5s, () => tab.bounding_box("Mark kept").y < 600.0)
    expect tab.bounding_box(css("#theirs .promise")).y > 60.0
  })
}
