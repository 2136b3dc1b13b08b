// What a visitor sees: the idea in a few words, and the form to sign in.
import icons { Icon }
import ./sign_in { SignInForm }

pub view Welcome() {
  <main class="welcome">
    <div class="stack">
      <p class="wordmark"><Icon name={icons.binoculars}/>"Herd Count"</p>
      <h1>"Count the herds that nobody saw"</h1>
      <ol>
        <li>"Two observers watch the same strip, without conferring."</li>
        <li>"Each types in their sightings, and seals their log."</li>
        <li>"The overlap shows how many herds both of them missed."</li>
      </ol>
    </div>
    <SignInForm/>
  </main>
}
