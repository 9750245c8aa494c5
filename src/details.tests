// Correcting the details never changes whom or what a confirmed statement names.
import calls { Edit }
import test_tabs { BrowserTab, css }
import server/scenarios { kill, move_clock, start }
import ./agreement { planting, proposing, usual_terms }
import ./answers
import ./corrections { agree, correcting }
import ./cuttings { measuring }
import ./jobs { award }
import ./main { play }
import ./partnership { Profile }
import ./partnerships { boa_vista }
import ./settlements { settling }
import ./team { Farm, new_farm }

with scenarios, test_tabs

const changed_line = "The partnership's details have changed since this was confirmed."

fn outra_fazenda() -> Profile {
  Profile { ..boa_vista(), name: "Outra Fazenda", place: "Capelinha, MG", mill: "Outra Ltda" }
}

// It's March 4. Entry 3 is a confirmed cutting of 54 m³, and entry 4 has settled it.
fn settled_farm() -> Farm {
  farm = new_farm()
  _ = farm.bruno.send(proposing(farm.id, none, usual_terms()))
  farm.ana.send(Server.answers.confirm(farm.id, 1))
  award(farm, :mill, planting)
  move_clock(72h)
  agree(farm, measuring(farm.id, "2027-03-02", 54))
  agree(farm, settling(farm, "2027-03-02", 120.50))
  farm
}

fn names_in(profile: Profile) -> List<Text> {
  [profile.name, profile.place, profile.grower, profile.mill]
}

// Each of these that's on the screen, in the order of `names_in`.
fn names_on(tab: BrowserTab, path: Str, profiles: [Profile]) -> List<Text> {
  tab.visit(path)
  screen = tab.screen()
  List
    .filled_by(4, at => {
      profiles.map(it => names_in(it)[at]).filter(name => screen.contains(name))
    })
    .map(found => Set.of(found).keys().join(" and "))
}

test "a confirmed statement keeps the names that it was signed under, and says that they've changed" {
  play(() => {
    farm = settled_farm()
    Farm { id, ana, bruno } = farm
    bruno.send(measuring(id, "2027-03-03", 60))
    _ = bruno.send(Server.partnerships.describe(id, Edit.of(boa_vista(), outra_fazenda())))
    (tab, both) = (ana.open_tab("/"), [boa_vista(), outra_fazenda()])
    for stage in ["at once", "restarted", "corrected", "confirmed"] {
      match stage {
        "restarted" => {
          kill()
          start([])
        }
        "corrected" => agree(farm, correcting(id, 3, 45))
        "confirmed" => ana.send(Server.answers.confirm(id, 5))
        else => {}
      }

      for path in ["cuttings/3", "settlements/4"] {
        expect names_on(tab, "/partnerships/{id}/{path}", both) == names_in(boa_vista())
        expect tab.is_visible(changed_line)
      }

      expect tab.has_text(css(".changes-hands"), "R$ 2,169.00 for 18.00 m³")
      for path in ["/cuttings/5", ""] {
        expect names_on(tab, "/partnerships/{id}{path}", both) == names_in(outra_fazenda())
        expect not tab.is_visible(changed_line)
      }
    }
  })
}
