// One settlement, with its line for each cutting, for each side to print and keep.
import messages { translate }
import ../../src/partnerships
import ../../src/settlements
import ../../src/team
import ./entry_views { StatusBadge }
import ./partnership_layout { PartnershipFrame }
import ./settlement_views { LineTable, SettlementSummary }
import ./statement_heading { StatementHeading }
import ./words

view SettlementStatementScreen(
  id: Text,
  number: Int,
) at "/partnerships/{id}/settlements/{number}" in PartnershipFrame {
  live summary = await Server.partnerships.one(id)
  live statement = await Server.settlements.statement(id, number)
  live addresses = await Server.team.addresses(id)
  live names = @statement.stated.names

  <StatementHeading
    title={words.entry_title(@statement.listed.entry.subject)}
    number={number}
    detail="{@names.grower} · {@names.mill}"
    stated={@statement.stated}
    side={@summary.side}
  />
  <div class="card stack settlement">
    <div class="row"><StatusBadge status={@statement.listed.entry.status}/></div>
    <SettlementSummary id={id} listed={@statement.listed} addresses={@addresses}/>
  </div>
  <section>
    <hgroup>
      <h2>{words.cuttings(@statement.lines.size)}</h2>
      <p>
        {translate(
          "Each line is the grower's part of a cutting, less what had already been settled."
        )}
      </p>
    </hgroup>
    <LineTable lines={@statement.lines}/>
  </section>
}
