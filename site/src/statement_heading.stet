// The top of a cutting's or a settlement's statement, under the names that it was signed for.
import browser
import icons { Icon }
import messages { translate }
import ../../share/side { Side }
import ../../src/shown { ShownNames }
import ./partnership_layout { Eyebrow }
import ./words

// `side` is the reader's, and `children` are any buttons to go beside "Print".
pub view StatementHeading(
  title: Str,
  number: Int,
  detail: Str,
  stated: ShownNames,
  side: Side,
  children: view(),
) {
  <title>{title}</title>
  <Eyebrow farm={stated.names.farm} side={side}/>
  <header>
    <hgroup>
      <h1>{title}</h1>
      <p>"{words.entry_number(number)} · {detail} · {stated.names.place}"</p>
    </hgroup>
    <div class="row no-print">
      children()
      <button on.click={window.print()}><Icon name={icons.printer}/>{translate("Print")}</button>
    </div>
  </header>
  if stated.have_changed {
    <p class="alert">
      {translate("The partnership's details have changed since this was confirmed.")}
    </p>
  }
}
