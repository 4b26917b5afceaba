import tasks
import server/scenarios { kill, start }
import ./helpers { asking, id_of, links, seated, signed_in, trio }
import ./main { play }
import ./people
import ./waiting

with scenarios

test "the ring closes up as people leave, down to nobody" {
  play(() => {
    (ann, bo, cy) = trio()
    bo.send(Server.circle.leave())
    expect links() == "Ann>Cy Cy>Ann"
    expect bo.send(Server.circle.members()) fails e and e.kind is :forbidden
    expect bo.send(Server.circle.leave()) fails e and e.message == "You're no longer in the ring."
    cy.send(Server.circle.leave())
    expect links() == "nobody>Ann"
    ann.send(Server.circle.leave())
    expect links() == ""
  })
}

test "two neighbors leave at the same moment, and then the last two do" {
  play(() => {
    ((ann, bo, cy), di) = (trio(), seated("Di"))
    (neighbors, last_two) = ([bo, di], [ann, cy])
    simulate(only: [], () => {
      _ = tasks.map_index(2, i => neighbors[i].post_call(Server.circle.leave()))
      expect links() == "Ann>Cy Cy>Ann"
      _ = tasks.map_index(2, i => last_two[i].post_call(Server.circle.leave()))
      expect links() == ""
    })
  })
}

test "a newcomer is admitted just as both ends of the quietest link leave" {
  play(() => {
    ((_, bo, cy), di, admin) = (trio(), asking("Di"), signed_in("admin"))
    simulate(only: [], () => {
      _ = tasks.map_index(3, i => match i {
        0 => bo.post_call(Server.circle.leave())
        1 => admin.post_call(Server.waiting.admit(di.id))
        else => cy.post_call(Server.circle.leave())
      })
    })

    expect links() == "Ann>Di Di>Ann"
  })
}

test "a crash or a bad disk during a departure leaves a whole ring" {
  set_time_limit(2m)
  play(() => {
    (_, bo, _) = trio()
    same_call = bo.with_header("idempotency-key", "leaving")
    _ = simulate(() => same_call.post_call(Server.circle.leave()))
    same_call.send(Server.circle.leave())
    kill()
    start([])
    expect links() == "Ann>Cy Cy>Ann"
  })
}

test "an organizer can remove a member, and a member can't" {
  play(() => {
    ((ann, _, _), admin) = (trio(), signed_in("admin"))
    removal = Server.circle.remove(id_of(admin, "Bo"))
    expect ann.send(removal) fails e and e.kind is :forbidden
    admin.send(removal)
    expect links() == "Ann>Cy Cy>Ann"
    expect admin.send(removal) fails e and e.message == "They've already left the ring."
  })
}

test "a disabled account leaves the ring, or the waiting list" {
  play(() => {
    (_, di, admin) = (trio(), asking("Di"), signed_in("admin"))
    for id in [id_of(admin, "Bo"), di.id] { _ = admin.send(Server.people.set_disabled(id, true)) }
    expect links() == "Ann>Cy Cy>Ann"
    expect admin.send(Server.waiting.list()).is_empty()
  })
}
