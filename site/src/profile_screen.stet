// Correcting how a partnership is described.
import editing { Draft }
import messages { translate }
import router
import ../../src/partnerships
import ./partnership_layout { PartnershipLayout }
import ./profile_fields { ProfileFields }

view ProfileScreen(id: Text) at "/partnerships/{id}/details" in PartnershipLayout {
  live summary = await Server.partnerships.one(id)
  var draft = Draft.of(@summary.profile)

  <title>{translate("Edit details")}</title>
  <h1>{translate("Edit details")}</h1>
  <form
    class="card medium"
    edits={edit @draft}
    key={id}
    on.submit={
      await Server.partnerships.describe(id, form)
      router.push("/partnerships/{id}")
    }
  >
    <ProfileFields profile={edit @draft}/>
    <footer>
      <button type="button" on.click={router.push("/partnerships/{id}")}>
        {translate("Cancel")}
      </button>
      <button class="primary">{translate("Save")}</button>
    </footer>
  </form>
}
