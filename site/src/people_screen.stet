// The directory of everyone in the collective.
import fields
import extra/data_table { DataTable }
import ../../src/account
import ../../src/people { Entry }
import ./invite_form { InviteButton }
import ./layout { Shell }
import ./parts { PersonLink, standing_of }

data Row { id: Text, name: Text, craft: Text, place: Text, standing: Text, has_accepted: Bool }

Row is fields.Fields

fn Row.new(entry: Entry) -> Row {
  Row {
    id: entry.id,
    name: entry.profile.name,
    craft: entry.profile.craft,
    place: entry.profile.place,
    standing: standing_of(entry),
    has_accepted: entry.has_accepted,
  }
}

view PeopleScreen() at "/people" in Shell {
  live me = await Server.account.me()
  live everyone = await Server.people.list()
  live columns = [
    data_table.column("name", "Name"),
    data_table.column("craft", "Craft"),
    data_table.column("place", "Based in"),
    data_table.column("standing", "Standing", filter: true),
  ]
  live table = data_table.table(@everyone.map(it => Row(it)), row => row.id, @columns)
  live members = @everyone.count(it => it.standing is :member).with_noun("member", "members")
  live guests = @everyone.count(it => it.standing is :guest).with_noun("guest", "guests")

  <title>"People"</title>
  <header>
    <hgroup><h1>"People"</h1><p>"{@members} and {@guests}"</p></hgroup>
    if @me.is_coordinator { <InviteButton/> }
  </header>
  <DataTable table={@table} label="People">
    view cell(row, field) {
      match field {
        "name" => <PersonLink id={row.id} name={row.name} class="row-link"/>
        "standing" if not row.has_accepted => "{row.standing} (invited)"
        else => "{@table.cell_text(row, field)}"
      }
    }
  </DataTable>
}
