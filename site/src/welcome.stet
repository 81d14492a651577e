// What someone sees before they're part of the company.
import icons { Icon }
import ./sign_in { SignInForm }

pub view Welcome() {
  <main class="welcome">
    <div class="stack">
      <Icon name={icons.hand} class="emblem"/>
      <h1>"Could you see the signing?"</h1>
      <p>
        "A line that can't be seen is a line that's lost. Watch a rehearsal, mark each signed moment from your seat, and show the director who would miss the story."
      </p>
    </div>
    <SignInForm/>
  </main>
}

pub view WaitingRoom(message: Str) {
  // The refused screen is asked for again at each change, so it opens once they've been let in.
  task live { await Server.follow_changes() }

  <main class="welcome">
    <div class="stack">
      <Icon name={icons.door_open} class="emblem"/>
      <h1>"Nearly in"</h1>
      <p>"{message} This page will open as soon as they do."</p>
      <div><button on.click={Server.sign_out("/")}>"Sign out"</button></div>
    </div>
  </main>
}
