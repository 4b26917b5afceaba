import tasks
import test_tabs { css, open_tab }
import server/scenarios { anonymous, becomes_true, wait }
import ./helpers {
  asking, id_of, invited, join_by_form, links, monday, quartet, seated, signed_in, trio,
  watched_words,
}
import ./main { play }
import ./circle
import ./promising

test "someone creates an account, and asks for a place" with scenarios, test_tabs {
  play(() => {
    tab = open_tab("/")
    join_by_form(tab, "Ann")
    tab.type("A word for the organizer", "x".repeat(301))
    tab.click("Ask for a place")
    expect tab.is_visible("Keep it to 300 characters.")
    tab.type("A word for the organizer", "Bo sent me.")
    tab.click("Ask for a place")
    expect tab.is_visible("You're on the list")
  })
}

test "a visitor can't ask for a place" with scenarios {
  play(() => {
    expect anonymous().send(Server.waiting.ask("")) fails e and e.kind is :signed_out
  })
}

test "each newcomer goes into the link that has been quiet for longest" with scenarios {
  play(() => {
    _ = trio()
    expect links() == "Ann>Bo Bo>Cy Cy>Ann"

    // Ann's admission renewed both of her links, which leaves Bo's to Cy as the oldest.
    placement = signed_in("admin").send(Server.waiting.admit(asking("Di").id))
    expect placement == Placement { watcher: "Bo", watched: "Cy" }
    expect links() == "Ann>Bo Bo>Di Cy>Ann Di>Cy"
  })
}

test "a link is still the quietest after a newcomer has left it with no check-in" with scenarios {
  play(() => {
    _ = trio()
    wait(24h * 20)
    seated("Di").send(Server.circle.leave())
    expect signed_in("admin").send(Server.circle.members()).all(member => member.quiet_days == 20)
    _ = seated("Ed")
    expect links() == "Ann>Bo Bo>Ed Cy>Ann Ed>Cy"
  })
}

test "an organizer can't read every promise by joining and leaving over and over" with scenarios {
  play(() => {
    ((ann, bo, cy), admin) = (trio(), signed_in("admin"))
    ann.send(Server.promising.make(monday(0), "Read"))
    bo.send(Server.promising.make(monday(0), "Run"))
    cy.send(Server.promising.make(monday(0), "Swim"))
    var seen = List<Text>()
    for _ in 0..3 {
      admin.send(Server.waiting.ask(""))
      _ = admin.send(Server.waiting.admit(id_of(admin, "admin")))
      seen += watched_words(admin)
      admin.send(Server.circle.leave())
      wait(1s)
    }

    expect seen == ["Swim", "Swim", "Swim"]
  })
}

test "only an organizer sees who is waiting, or answers them" with scenarios {
  play(() => {
    (ann, di) = (seated("Ann"), asking("Di"))
    for caller in [ann, copy di.client] {
      expect caller.send(Server.waiting.list()) fails e and e.kind is :forbidden
      expect caller.send(Server.waiting.admit(di.id)) fails e and e.kind is :forbidden
      expect caller.send(Server.waiting.decline(di.id)) fails e and e.kind is :forbidden
    }

    expect di.client.send(Server.circle.members()) fails e and e.kind is :forbidden
  })
}

test "a request that was taken back or declined can't be admitted" with scenarios {
  play(() => {
    (admin, di, ed) = (signed_in("admin"), asking("Di"), asking("Ed"))
    di.client.send(Server.waiting.take_back())
    admin.send(Server.waiting.decline(ed.id))
    for id in [di.id, ed.id] {
      expect admin.send(Server.waiting.admit(id)) fails e
        and e.message == "They're no longer waiting for a place."
    }
  })
}

test "two organizers who admit someone at once give them one seat" with scenarios {
  play(() => {
    (_, di) = (seated("Ann"), asking("Di"))
    organizers = [signed_in("admin"), invited("olive", :organizer).0]
    simulate(only: [], () => {
      replies = tasks.map_index(2, i => organizers[i].post_call(Server.waiting.admit(di.id)))
      expect replies.count(reply => reply.status() == 200) == 1
      expect replies.count(reply => reply.contains("already been admitted")) == 1
    })

    expect links() == "Ann>Di Di>Ann"
    expect di.client.send(Server.waiting.ask("")) fails e
      and e.message == "You're already in the ring."
    expect di.client.send(Server.waiting.take_back()) fails e
      and e.message.contains("already been admitted")
  })
}

test "asking again keeps someone's turn, and taking it back doesn't" with scenarios, test_tabs {
  play(() => {
    _ = quartet()
    ed = asking("Ed").client
    wait(1m)
    _ = asking("Flo")
    ed.send(Server.waiting.ask("Bo sent me."))  // as a screen from before his request would

    office = signed_in("admin").open_tab("/organize")
    expect office.texts(css(".newcomers strong")) == ["Ed", "Flo"]
    expect office.texts(css(".newcomers .written")) == ["Bo sent me.", "I'm Flo."]

    tab = ed.open_tab("/")
    tab.click("Take back my request")
    tab.click("Ask for a place")
    expect becomes_true(5s, () => office.texts(css(".newcomers strong")) == ["Flo", "Ed"])
  })
}
