// What someone sees until they're in the ring.
import ../../src/waiting

pub view AskForPlace() {
  <div class="card stack doorstep">
    <h1>"There's room for you in the ring"</h1>
    <p class="muted">
      "Once an organizer admits you, you'll have one person to look after, and one who looks after you."
    </p>
    <form on.submit={await Server.waiting.ask(form)}>
      <label>
        "A word for the organizer"
        <textarea
          name="greeting"
          rows="2"
          placeholder="Optional. Say who you are, or who sent you."
        ></textarea>
      </label>
      <button class="primary">"Ask for a place"</button>
    </form>
  </div>
}

pub view Waiting(is_organizer: Bool) {
  <div class="card stack doorstep">
    <h1>"You're on the list"</h1>
    <p class="muted">
      "This page will change as soon as an organizer admits you. Meanwhile, think of one thing that you could finish in a week."
    </p>
    <div class="row">
      if is_organizer {
        <a class="button primary" href="/organize">"Admit yourself"</a>
      }
      <button on.click={await Server.waiting.take_back()}>"Take back my request"</button>
    </div>
  </div>
}
