// What someone sees before they sign in.
import icons { Icon }
import ./sign_in { SignInForm }

pub view Welcome() {
  <main class="welcome">
    <div class="stack">
      <Icon name={icons.hand} class="emblem"/>
      <h1>"Could you see the signing?"</h1>
      <p>
        "A line that can't be seen is a line that's lost. Watch a rehearsal, mark each signed moment from your seat, and show the director who would miss the story."
      </p>
    </div>
    <SignInForm/>
  </main>
}
