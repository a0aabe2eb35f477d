// What a visitor sees: what the guide is for, and a form to sign in.
import ./sign_in { SignInForm }
import ./typeset { AnswerChip, Math }

pub view Welcome() {
  <main class="welcome">
    <div class="stack">
      <h1>"The Wrong Answer Guide"</h1>
      <p class="muted">
        "Most wrong answers come from a method. Type what a student wrote, and see which misunderstanding explains it."
      </p>
      <figure>
        <figcaption><Math text="1/4 + 1/3 ="/></figcaption>
        <ul class="gives">
          <li><AnswerChip text="2/7"/>"Adds across"</li>
          <li><AnswerChip text="2/12"/>"Changes only the denominators"</li>
          <li><AnswerChip text="7/12" is_right={true}/>"The right answer"</li>
        </ul>
      </figure>
    </div>
    <SignInForm/>
  </main>
}
