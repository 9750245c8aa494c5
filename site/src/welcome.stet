// What a visitor sees at any address.
import messages { translate }
import ./layout { LanguageLink }
import ./sign_in { SignInForm }
import ./stand_picture { StandPicture }

pub view Welcome() {
  <main class="welcome">
    <div class="halves">
      <div class="stack">
        <h1>{translate("The Grower's Share")}</h1>
        <p class="lead">
          {translate("Divide each eucalyptus harvest by who really did the work.")}
        </p>
        <ol>
          <li>{translate("The grower and the mill agree on points for the land and each job.")}</li>
          <li>{translate("One side records a job, and the other confirms it.")}</li>
          <li>
            {translate(
              "Each cutting is divided by those points, and the grower never gets less than the agreed minimum."
            )}
          </li>
        </ol>
        <LanguageLink/>
      </div>
      <SignInForm/>
    </div>
    <StandPicture growers_trees={44}/>
  </main>
}
