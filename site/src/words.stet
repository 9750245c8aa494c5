// Names and figures, as the reader writes them.
import locale
import messages { translate }
import ../../share/side { Side }
import ../../src/partnership { Profile }

pub fn side_name(side: Side) -> Text {
  match side {
    :grower => translate("Grower")
    :mill => translate("Mill")
  }
}

pub fn place_and_area(profile: Profile) -> Text {
  "{profile.place} · {locale.number(profile.hectares)} ha"
}
