import server/scenarios
import ./helpers/farms { award, signed_farm }
import ./helpers/requests { measuring, proposing }
import ./helpers/samples { four_job_terms, planting, with_job }
import ./main { play }
import ./terms { JobTitle }

with scenarios

// Any two of these are different names, some only by an accent, a digit or punctuation.
table Name | text: Str {
  blank    | ""
  planted  | "Planting"
  numbered | "Planting 2"
  dotted   | "Planting."
  plain    | "Rocada"
  accented | "Roçada"
}

// Spaces, zero-width characters, marks of direction, selectors, fillers, tags and controls.
const unseen = " \t\n\u{a0}\u{2003}\u{2028}\u{202f}\u{3000}\u{2800}\u{ad}\u{200b}\u{200d}\u{2060}\u{feff}\u{200e}\u{202c}\u{34f}\u{fe0f}\u{e0100}\u{115f}\u{3164}\u{e0041}\u{1}\u{7f}\u{9f}\u{fffb}\u{fffc}"

// Each insertion picks a place and one of `unseen`.
type Insertions = List<(u8, u8)> where 1 <= it.size <= 4
data Spelling { name: Name, is_upper: Bool, splits_accents: Bool, insertions: Insertions }
type Spellings = List<Spelling> where 8 <= it.size <= 16

fn Spelling.text(self) -> Text {
  cased = if @is_upper { unicode.upper(@name.text) } else { unicode.lower(@name.text) }
  spelled = if @splits_accents { unicode.nfd(cased) } else { cased }
  var chars = spelled.chars.list()
  choices = unseen.chars.list()
  for (place, pick) in @insertions {
    chars.insert(Int(place) % (chars.size + 1), choices[Int(pick) % choices.size])
  }

  chars.map(char => "{char}").join("")
}

test "however it's spelled, each name is accepted once for a year's jobs, and a blank one never" (
  spellings: Spellings,
) {
  play(() => {
    farm = signed_farm()
    award(farm, :mill, planting)
    var terms = four_job_terms(), taken: List<Name> = [:blank, :planted]
    for spelling in spellings {
      title = JobTitle.of(spelling.text()) else continue
      amended = with_job(terms, title)
      status = farm.bruno.post_call(proposing(farm.id, terms, amended)).status()
      expect status == if taken.has(spelling.name) { 400 } else { 200 }
      if status == 200 { terms = amended }
      taken.push(spelling.name)
    }
  })
}

test "however it's spelled, each note tells one cutting from the rest, and a blank one none" (
  spellings: Spellings,
) {
  play(() => {
    farm = signed_farm()
    farm.bruno.send(measuring(farm.id, "2027-03-01", 54, "Planting"))
    var taken: List<Name> = [:blank, :planted]
    for spelling in spellings {
      status = farm.ana.post_call(measuring(farm.id, "2027-03-01", 54, spelling.text())).status()
      expect status == if taken.has(spelling.name) { 400 } else { 200 }
      taken.push(spelling.name)
    }
  })
}
