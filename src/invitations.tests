// What becomes of the invitations that are waiting when an admin is disabled or demoted.
import random
import tasks
import test_tabs { BrowserTab, css }
import server/scenarios { TestClient, anonymous, checkpoint, wait }
import ./account
import ./helpers { id_of, invited, joined, listing, mailed_code, quartet, signed_in }
import ./main { play }
import ./people
import ./reset
import ./roles { Role }

with scenarios, test_tabs

// Returns the code in their link.
fn invite(sender: TestClient, name: Str, role: Role) -> Text {
  since = checkpoint()
  sender.send(Server.people.invite(name, "{name.lower_ascii()}@example.com", role))
  mailed_code(name, since)
}

fn link_works(code: Str) -> Bool {
  reply = anonymous().post_call(Server.reset.set_password(code, "a-password"))
  if reply.status() == 200 { return true }
  expect reply.text_at("message") == "This link has been used or has expired."
  false
}

fn manage(office: BrowserTab, name: Str, choice: Str) {
  office.click("Manage {name}@example.com")
  office.click(choice)
  if choice == "Disable" { office.click("Disable them") }
}

fn listed(office: BrowserTab) -> Text { office.texts(css(".list strong")).join(" ") }

fn withdrawn(office: BrowserTab) -> List<Text> { office.texts(css(".withdrawn li")) }

test "disabling or demoting an admin withdraws the invitations for organizers and admins" {
  choice = each("Disable", "Make organizer", "Make member")
  play(() => {
    (admin, (eve, _)) = (signed_in("admin"), invited("eve", :admin))
    (spare, gil) = (invite(eve, "Spare", :admin), invite(eve, "Gil", :member))
    flo = invite(admin, "Flo", :organizer)
    office = admin.open_tab("/people")
    manage(office, "eve", choice)
    expect not link_works(spare) and not link_works(flo)
    expect listed(office) == "Admin eve Gil"

    // The page goes on saying so, for as long as it takes to send them again.
    wait(1m)
    expect office.has_text(css(".withdrawn"), "These invitations were withdrawn")
    expect withdrawn(office)
      == ["Spare (spare@example.com), as admin", "Flo (flo@example.com), as organizer"]
    expect link_works(gil) and link_works(invite(admin, "Flo", :organizer))
  })
}

test "changing someone who is only invited, or who isn't an admin, withdraws nothing" {
  play(() => {
    _ = quartet()
    admin = signed_in("admin")
    (flo, hal) = (invite(admin, "Flo", :admin), invite(admin, "Hal", :admin))
    office = admin.open_tab("/people")
    manage(office, "flo", "Make organizer")
    _ = admin.send(Server.people.set_disabled(id_of(admin, "Cy"), true))
    expect office.count(css(".withdrawn")) == 0
    expect link_works(flo) and link_works(hal)
  })
}

test "the page lists what each change withdrew, even if its reply is lost, and no new link is sent" {
  play(() => {
    (admin, _, _) = (signed_in("admin"), invited("eve", :admin), invited("ida", :admin))
    _ = invite(admin, "Spare", :admin)
    office = admin.open_tab("/people")
    office.set_network(:lost_reply(1))
    manage(office, "eve", "Disable")
    wait(10s)
    _ = invite(admin, "Flo", :organizer)
    manage(office, "ida", "Make member")
    wait(1s)
    manage(office, "eve", "Make member")
    expect withdrawn(office)
      == ["Spare (spare@example.com), as admin", "Flo (flo@example.com), as organizer"]

    since = checkpoint()
    anonymous().send(Server.reset.send_link("spare@example.com"))
    wait(1h)
    expect since.outgoing_calls("MAIL spare@example.com").is_empty()
  })
}

test "a withdrawn invitation ends its link, and frees its address" {
  play(() => {
    _ = quartet()
    admin = signed_in("admin")
    code = invite(admin, "Gil", :member)
    manage(admin.open_tab("/people"), "gil", "Withdraw invitation")
    expect not link_works(code)
    expect joined("Gil").open_tab("/").is_visible("Ask for a place")
    expect listing() == "Ann Bo Cy Di"
  })
}

test "a remaining admin may promote an invited member, whose link then gives that role" {
  play(() => {
    (admin, (eve, _)) = (signed_in("admin"), invited("eve", :admin))
    code = invite(eve, "Gil", :member)
    office = admin.open_tab("/people")
    manage(office, "eve", "Disable")
    manage(office, "gil", "Make admin")
    expect link_works(code) and signed_in("gil").send(Server.account.is_admin())
  })
}

// ## Drawn histories

// `code` is there until they've accepted. Disabling them ends their link for good.
data Account { role: Role, code: Text?, is_disabled: Bool = false, was_ever_disabled: Bool = false }

fn Account.is_admin(self) -> Bool { @role is :admin and @code is none }

type Move = accept | give(Role) | disable | enable

const guests: List<Text> = ["Eve", "Flo", "Gil", "Hal", "Ida", "Jo"]

const moves: List<Move> = [
  Move.accept,
  :accept,
  :give(:member),
  :give(:organizer),
  :give(:admin),
  :disable,
  :enable,
]

test "an invitation lasts until it's used, unless it gives a role and an admin falls" (seed: u64) {
  set_time_limit(2m)
  play(() => {
    admin = signed_in("admin")
    var accounts = Map<Text, Account>(), rng = random.new(seed)
    for _ in 0..60 {
      name = guests[rng.below(guests.size)]
      others = accounts.keys().filter(other => other != name and is_acting_admin(accounts, other))
      actor = signed_in(if rng.below(2) == 0 { others.last() else "admin" } else { "admin" })
      if accounts.has(name) {
        make_move(actor, name, moves[rng.below(moves.size)], edit accounts)
      } else {
        role = [Role.member, :organizer, :admin, :admin][rng.below(4)]
        accounts[name] = Account { role, code: invite(actor, name, role) }
      }

      expect admin.send(Server.people.list())[1..]
          .map(it => (it.name, it.role, it.is_invited, it.is_disabled))
        == accounts.map((who, it) => (copy who, it.role, it.code is not none, it.is_disabled))
    }
  })
}

fn is_acting_admin(accounts: Map<Text, Account>, name: Str) -> Bool {
  accounts.get(name) is some(found) and found.is_admin() and not found.is_disabled
}

fn make_move(actor: TestClient, name: Str, move: Move, edit accounts: Map<Text, Account>) {
  (id, was) = (id_of(actor, name), copy (accounts.get(name) else never))
  var is_now = copy was
  match move {
    :accept => {
      code = was.code else return
      expect link_works(code) == not was.was_ever_disabled
      if not was.was_ever_disabled { is_now.code = none }
    }
    :give(role) => {
      _ = actor.send(Server.people.set_role(id, role))
      is_now.role = role
    }
    :disable | :enable => {
      is_now.is_disabled = move is :disable
      _ = actor.send(Server.people.set_disabled(id, is_now.is_disabled))
      if is_now.is_disabled { is_now.was_ever_disabled = true }
    }
  }

  has_fallen = not is_now.is_admin() or (is_now.is_disabled and not was.is_disabled)
  accounts[name] = is_now
  if was.is_admin() and has_fallen {
    for _, other in accounts {
      if other.role is not :member and other.code is some(code) { expect not link_works(code) }
    }

    accounts.retain((_, other) => other.role is :member or other.code is none)
  }
}

test "an admin who acts just as she's disabled leaves no invitation behind" {
  play(() => {
    (admin, (eve, eve_id)) = (signed_in("admin"), invited("eve", :admin))
    spare = invite(eve, "Spare", :admin)
    simulate(only: [], () => {
      replies = tasks.map_index(3, i => match i {
        0 => admin.post_call(Server.people.set_disabled(eve_id, true))
        1 => anonymous().post_call(Server.reset.set_password(spare, "a-password"))
        else => eve.post_call(Server.people.invite("Twin", "twin@example.com", :admin))
      })

      everyone = admin.send(Server.people.list())
      expect replies[0].status() == 200 and not everyone.any(person => person.is_invited)
      expect everyone.any(person => person.name == "Spare") == (replies[1].status() == 200)
    })
  })
}
