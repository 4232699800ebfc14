// Finds which hosts have the keys that an operator made.
//
// The library only lists keys by host. Asking it about every host would let a thief make the search
// time out, just by adding hosts. So this reads the library's own table, but only for ids and
// hosts.
import sql { Row }
import server/db { Page }

pub data KeyPlace is Row { host: Text, id: Text }

pub fn made_by(creator: Str, wanted: db.PageRequest) -> Page<KeyPlace> {
  var items = db.all<KeyPlace>(db.unchecked("""
    select substr(holder, length('tenant:device:') + 1) as host, id from st_key
    where maker = {creator} and kind = 'device' and id > {wanted.after else ""}
    order by id limit {wanted.limit + 1}
    """))
  if items.size <= wanted.limit { return Page { items, next: none } }
  items.truncate(wanted.limit)
  Page { next: items[wanted.limit - 1].id, items }
}
