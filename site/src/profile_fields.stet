// A partnership's details, in the forms that start it and correct them.
import editing { Draft }
import messages { translate }
import ../../src/partnership { Profile }
import ./layout { Field }

pub view ProfileFields(edit profile: Draft<Profile>) {
  <Field label={translate("Farm or stand")} value={edit @profile.name} required/>
  <div class="pair">
    <Field label={translate("Town and state")} value={edit @profile.place} required/>
    <Field
      label={translate("Hectares")}
      type="number"
      step="0.01"
      value={edit @profile.hectares}
      required
    />
  </div>
  <div class="pair">
    <Field label={translate("Grower's name")} value={edit @profile.grower} required/>
    <Field label={translate("Mill's name")} value={edit @profile.mill} required/>
  </div>
}
