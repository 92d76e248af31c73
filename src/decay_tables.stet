// A collaboration keeps any number of named tables, each with its own particles, decays and
// detectors.
import error
import json { Json }
import sql { Row }
import server/db { Page, Tx }
import server/http { Created }
import server/row
import server/verbs { Verbs }
import ./access { Curator, Member, Token, WaitingCurator }
import ./api { Added, Label, Paging }

pub fn add_routes(edit router: http.Router<Token>) {
  router.read("GET /tables", list_tables)
  router.change("POST /tables", add_table)

  // The fullest table takes about ten seconds to remove.
  router.with(http.Options { time_limit: 3m }, group => {
    group.write("DELETE /tables/:table_id", remove_table)
  })
}

const max_tables = 1_000

data NewTable is Json { name: Label }
data DecayTable is Json, Row { id: Int, name: Text }

// Fails with 404 if there's no such table.
pub fn check_exists(edit tx: Tx, member: Member, table_id: Int) {
  _ = error.found(tx.find<DecayTable>(access.decay_tables(member), table_id))
}

fn list_tables(member: Member, request: http.Request, paging: Paging) -> Page<DecayTable> {
  db.page<DecayTable>(access.decay_tables(member), "id", paging.page(request))
}

fn add_table(curator: Curator, edit tx: Tx, new: NewTable) -> Created<Added> {
  rows = access.editable_decay_tables(curator)
  api.check_quota(row.required(tx.one<Int>("select count(*) from {rows}")), max_tables)
  Created(
    tx.execute_one<Added>("""
      insert into {rows} (name) values ({new.name}) on conflict (name) do nothing returning id
      """)
      else fail api.name_taken()
  )
}

// Everything in the table goes with it. A transaction this long would lose to every other write if
// it were serializable, even to those in other tables. So it takes locks instead.
fn remove_table(waiting: WaitingCurator, table_id: Int) {
  db.read_committed(tx => {
    curator = waiting.enter_transaction(edit tx)
    tables = access.editable_decay_tables(curator)

    // A new particle or detector refers to its table, so now it waits.
    _ = error.found(tx.one<Int>("select id from {tables} where id = {table_id} for update"))

    // A write to a detector locks it before its particles, so this keeps to that order.
    tx.execute("delete from {access.editable_detectors(curator, table_id)} where true")

    // A new decay refers to its particles, so now it waits too.
    _ = tx.all<Int>("select id from {access.editable_particles(curator, table_id)} for update")

    // The decays go before the particles that they refer to.
    tx.execute("delete from {access.editable_decays(curator, table_id)} where true")
    tx.must_change("delete from {tables} where id = {table_id}")
  })
}
