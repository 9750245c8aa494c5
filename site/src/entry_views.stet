// The parts that every kind of entry shares: its status, who signed it, and the buttons that answer
// it.
import icons { Icon }
import messages { translate }
import time { Date }
import widgets/dialog
import widgets/toasts
import ../../src/answers
import ../../src/entry { Status }
import ../../src/shown { ShownEntry, Signer }
import ./words

table Say                          | text: Literal? {
  recorded(name: Text, day: Date)  | `Recorded by {name} on {day, date, medium}`
  confirmed(name: Text, day: Date) | `Confirmed by {name} on {day, date, medium}`
  disputed(name: Text, day: Date)  | `Disputed by {name} on {day, date, medium}`
  withdrawn(name: Text, day: Date) | `Withdrawn by {name} on {day, date, medium}`
  superseded(day: Date)            | `Superseded on {day, date, medium}`
  confirm(title: Text)             | `Confirm: {title}`
  dispute(title: Text)             | `Dispute: {title}`
  withdraw(title: Text)            | `Withdraw: {title}`
}

Say is translated

table tone(status: Status) -> Literal {
  :waiting                  => "warning"
  :confirmed                => "success"
  :disputed                 => "danger"
  :withdrawn or :superseded => ""
}

pub view StatusBadge(status: Status) {
  <span class="badge {tone(status)}">{words.status_name(status)}</span>
}

// `addresses` are by user id. Without them, it shows only names.
pub view Signatures(entry: ShownEntry, addresses: Map<Text, Text> = Map()) {
  <div class="signatures">
    <p>{say(:recorded(entry.recorded.name, entry.recorded.day))}</p>
    <Address signer={entry.recorded} addresses={addresses}/>
    if entry.closed is not none { <p>{outcome(entry)}</p> }
    <Address signer={named_in_outcome(entry)} addresses={addresses}/>
    if not entry.reason.is_empty() { <p class="danger">"“{entry.reason}”"</p> }
  </div>
}

// It has a line and a style of its own, so that a name can't pass for it.
pub view Address(signer: Signer?, addresses: Map<Text, Text>) {
  if signer is some(who) and addresses.get(who.user_id) is some(address) {
    <div class="address">{address}</div>
  }
}

pub fn named_in_outcome(entry: ShownEntry) -> Signer? {
  if entry.status is :superseded { none } else { entry.closed }
}

pub fn outcome(entry: ShownEntry) -> Text {
  signer = entry.closed else return words.status_name(:waiting)
  match entry.status {
    :confirmed => say(:confirmed(signer.name, signer.day))
    :disputed => say(:disputed(signer.name, signer.day))
    :withdrawn => say(:withdrawn(signer.name, signer.day))
    :superseded => say(:superseded(signer.day))
    :waiting => panic("an entry that's closed isn't waiting")
  }
}

// On a line among many, they're small and plain.
pub view EntryButtons(
  id: Text,
  entry: ShownEntry,
  may_confirm: Bool = true,
  is_in_line: Bool = false,
) {
  live title = words.entry_title(entry.subject)
  var is_disputing = false

  // The other side may have put a similar entry in the place of the one that was read.
  fn confirm() {
    caution = translate("You're signing for your whole side, and this can't be undone.")
    if await dialog.confirm(
      say(:confirm(@title)),
      detail: "{words.entry_detail(entry.subject)} — {caution}",
      accept: translate("Yes, confirm"),
    ) {
      await Server.answers.confirm(id, entry.number)
      toasts.show(translate("Confirmed, and written in the logbook."), kind: :success)
    }
  }

  if entry.may_answer {
    <div class="row no-print">
      if may_confirm {
        <button
          class={if is_in_line { "small" } else { "primary" }}
          aria-label={say(:confirm(@title))}
          on.click={await confirm()}
        >
          if not is_in_line { <Icon name={icons.check}/> }
          {translate("Confirm")}
        </button>
      }
      <button
        class.small={is_in_line}
        aria-label={say(:dispute(@title))}
        on.click={@is_disputing = true}
      >
        {translate("Dispute")}
      </button>
    </div>
    if @is_disputing {
      <DisputeDialog id={id} number={entry.number} title={@title} on.close={@is_disputing = false}/>
    }
  } else if entry.may_withdraw {
    <div class="row no-print">
      if not is_in_line {
        <span class="status warning">{translate("Waiting for the other side")}</span>
      }
      <button
        class="ghost small end"
        aria-label={say(:withdraw(@title))}
        on.click={await Server.answers.withdraw(id, entry.number)}
      >
        {translate("Withdraw")}
      </button>
    </div>
  }
}

view DisputeDialog(id: Text, number: Int, title: Text, on.close) {
  <dialog.AlertDialog aria-labelledby="dispute-title" on.close={on.close()}>
    <form on.submit={await Server.answers.dispute(id, number, form)}>
      <h2 id="dispute-title">{say(:dispute(title))}</h2>
      <label>
        {translate("What's wrong with it?")}
        <textarea name="reason" rows="3" required autofocus></textarea>
      </label>
      <p class="muted">
        {translate("The other side will see your reason, and can record it again.")}
      </p>
      <footer>
        <button type="button" on.click={on.close()}>{translate("Cancel")}</button>
        <button class="danger">{translate("Send the dispute")}</button>
      </footer>
    </form>
  </dialog.AlertDialog>
}
