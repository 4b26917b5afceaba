// What a visitor sees: the club's idea, and the way in.
import icons { Icon }
import ./sign_in { SignInForm }

pub view Welcome() {
  <main class="welcome">
    <div class="stack">
      <Emblem/>
      <h1>"The Check-In Ring"</h1>
      <p class="lead muted">
        "A promise is easier to keep when one person is waiting to hear how it went."
      </p>
    </div>
    <div class="way-in"><SignInForm/></div>
    <ul>
      <li>
        <Icon name={icons.pen_line}/>
        <p><b>"Make one promise a week."</b> " Only you and your watcher can read it."</p>
      </li>
      <li>
        <Icon name={icons.heart_handshake}/>
        <p>
          <b>"Look after one person."</b> " Cheer them on, then mark their promise kept or missed."
        </p>
      </li>
      <li>
        <Icon name={icons.refresh_cw}/>
        <p><b>"Nobody is left out."</b> " When someone leaves, the ring closes up."</p>
      </li>
    </ul>
  </main>
}

view Emblem() {
  <svg class="emblem" viewBox="-50 -50 100 100" aria-hidden="true">
    <circle class="band" r="38"/>
    for seat in 0..7 {
      <circle
        class="seat"
        class.first={seat == 0}
        cy="-38"
        r="9"
        transform="rotate({seat * 360 / 7})"
      />
    }
  </svg>
}
