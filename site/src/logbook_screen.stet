// Every entry that either side has written, including those that came to nothing.
import browser
import fields
import icons { Icon }
import locale
import messages { translate }
import time { Date }
import extra/data_table
import ../../src/cuttings
import ../../src/entries
import ../../src/shown { ShownEntry }
import ../../src/team
import ./entry_views { Address, StatusBadge }
import ./logbook_sheet { logbook_sheet }
import ./partnership_layout { PartnershipLayout }
import ./terms_views { TermsCard }
import ./words

view LogbookScreen(id: Text) at "/partnerships/{id}/logbook" in PartnershipLayout {
  live book = await Server.entries.list(id)
  live harvest = await Server.cuttings.harvest(id)
  live addresses = await Server.team.addresses(id)

  <title>{translate("Logbook")}</title>
  <header>
    <hgroup>
      <h1>{translate("Logbook")}</h1>
      <p>
        {translate("All that either side has recorded. Nothing here is ever edited or removed.")}
      </p>
    </hgroup>
    <button
      on.click={Files.download(File([logbook_sheet(@book, @harvest, @addresses)], "logbook.csv"))}
    >
      <Icon name={icons.download}/>{translate("Download a copy")}
    </button>
  </header>
  <EntryTable id={id} book={@book} addresses={@addresses}/>
}

// The table sorts and searches these fields.
data EntryRow {
  title: Text,
  detail: Text,
  number: Int,
  recorded_on: Date,
  name: Text,
  side: Text,
  status: Text,
  reason: Text,
}

EntryRow is fields.Fields

fn row_for(entry: ShownEntry) -> EntryRow {
  EntryRow {
    title: words.entry_title(entry.subject),
    detail: words.entry_detail(entry.subject),
    number: entry.number,
    recorded_on: entry.recorded.day,
    name: entry.recorded.name,
    side: words.side_name(entry.recorded.side),
    status: words.status_name(entry.status),
    reason: entry.reason,
  }
}

view EntryTable(id: Text, book: List<ShownEntry>, addresses: Map<Text, Text>) {
  live columns = [
    data_table.column("title", translate("Entry"), cell_class: "wrap", also_shows: ["detail"]),
    data_table.column("number", translate("No."), cell_class: "wide-only"),
    data_table.column("recorded_on", translate("Recorded on")),
    data_table.column(
      "side",
      translate("Recorded by"),
      filter: true,
      cell_class: "wrap",
      also_shows: ["name"],
    ),
    data_table.column("status", translate("Status"), filter: true, cell_class: "wrap", also_shows: [
      "reason",
    ]),
  ]
  live table =
    data_table.table(book.map(row_for), row => "{row.number}", @columns, default_sort: "-number")

  <data_table.DataTable
    table={@table}
    label={translate("Logbook")}
    empty={translate("Nothing has been recorded yet.")}
  >
    view cell(row, field) {
      entry = book.get(row.number - 1) else return
      match field {
        "title" => {
          <EntryLink id={id} entry={entry}/> <small>{row.detail}</small>
        }
        "number" => "{row.number}"
        "recorded_on" => "{locale.date(row.recorded_on)}"
        "side" => {
          <span class="side-tag {entry.recorded.side.name}">{row.side}</span> <small>
            {row.name}
          </small>
          <Address signer={entry.recorded} addresses={addresses}/>
        }
        else => {
          <StatusBadge status={entry.status}/>
          if entry.closed is some(signer) {
            <small>"{signer.name}, {locale.date(signer.day)}"</small>
            <Address signer={signer} addresses={addresses}/>
          }
          if not row.reason.is_empty() { <small>"“{row.reason}”"</small> }
        }
      }
    }
  </data_table.DataTable>
}

view EntryLink(id: Text, entry: ShownEntry) {
  live title = words.entry_title(entry.subject)

  match entry.subject {
    :terms(_) => <a href="/partnerships/{id}/logbook/{entry.number}">{@title}</a>
    :cutting(_) => <a href="/partnerships/{id}/cuttings/{entry.number}">{@title}</a>
    :correction(correction) => <a href="/partnerships/{id}/cuttings/{correction.cutting}">
      {@title}
    </a>
    :settlement(_) => <a href="/partnerships/{id}/settlements/{entry.number}">{@title}</a>
    :work(_) => <span>{@title}</span>
  }
}

view EarlierTermsScreen(
  id: Text,
  number: Int,
) at "/partnerships/{id}/logbook/{number}" in PartnershipLayout {
  live proposal = await Server.entries.one(id, number)
  live addresses = await Server.team.addresses(id)
  live title = words.entry_title(@proposal.subject)

  <title>{@title}</title>
  <h1>{@title}</h1>
  <TermsCard
    heading={locale.date(@proposal.recorded.day, :long)}
    entry={@proposal}
    addresses={@addresses}
  />
}
