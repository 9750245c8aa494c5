// The form that starts a partnership.
import editing { Draft }
import messages { translate }
import router
import ../../share/side { Side }
import ../../src/partnership { Profile }
import ../../src/partnerships
import ./layout { Shell }
import ./profile_fields { ProfileFields }
import ./words

view StartScreen() at "/start" in Shell {
  var draft = Draft<Profile>.blank()

  <title>{translate("Start a partnership")}</title>
  <hgroup>
    <h1>{translate("Start a partnership")}</h1>
    <p>
      {translate(
        "Describe the stand. Then you can invite the other side, and agree on the points."
      )}
    </p>
  </hgroup>
  <form
    class="card medium"
    edits={edit @draft}
    key={1}
    on.submit={
      id = await Server.partnerships.start(form)
      router.push("/partnerships/{id}")
    }
  >
    <ProfileFields profile={edit @draft}/>
    <fieldset name="side">
      <legend>{translate("Which side are you on? You can't change this later.")}</legend>
      for side in Side.all {
        <label>
          <input type="radio" name="side" value={side.name} required/>{words.side_name(side)}
        </label>
      }
    </fieldset>
    <footer>
      <button type="button" on.click={router.push("/")}>{translate("Cancel")}</button>
      <button class="primary">{translate("Start")}</button>
    </footer>
  </form>
}
