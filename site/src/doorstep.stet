// What someone sees until they're in the ring.
import ../../src/account { Me }
import ../../src/home { Overview }
import ../../src/waiting
import ./own_promises { WhileAbsent }

// This is one view, so that asking for a place doesn't close a form that's open below.
pub view Doorstep(me: Me, overview: Overview) {
  if me.standing is :waiting { <Waiting is_organizer={me.is_organizer}/> } else { <AskForPlace/> }
  <LeftBehind overview={overview}/>
}

view AskForPlace() {
  <div class="card stack doorstep">
    <h1>"There's room for you in the ring"</h1>
    <p class="muted">
      "Once an organizer admits you, you'll have one person to look after, and one who looks after you."
    </p>
    <form on.submit={await Server.waiting.ask(form)}>
      <label>
        "A word for the organizer"
        <textarea
          name="greeting"
          rows="2"
          placeholder="Optional. Say who you are, or who sent you."
        ></textarea>
      </label>
      <button class="primary">"Ask for a place"</button>
    </form>
  </div>
}

view Waiting(is_organizer: Bool) {
  <div class="card stack doorstep">
    <h1>"You're on the list"</h1>
    <p class="muted">
      "This page will change as soon as an organizer admits you. Meanwhile, think of one thing that you could finish in a week."
    </p>
    <div class="row">
      if is_organizer {
        <a class="button primary" href="/organize">"Admit yourself"</a>
      }
      <button on.click={await Server.waiting.take_back()}>"Take back my request"</button>
    </div>
  </div>
}

// What someone's next watcher would read, if there is anything.
view LeftBehind(overview: Overview) {
  open = overview.promises.filter(card => card.mark is none)

  if not overview.goal.is_blank() or not open.is_empty() {
    <div class="stack left-behind" id="mine">
      <WhileAbsent heading="Your goal and promises" goal={overview.goal} promises={open}>
        "Only you can read these for now. If you're admitted, your next watcher will read your goal and open promises."
      </WhileAbsent>
    </div>
  }
}
