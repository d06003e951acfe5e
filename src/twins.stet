// Finds calls that may have been billed twice, under two ids.
import ./calendar { Month }
import ./records { Record }
import ./units { Units }

// `first` is the file's first call with the same start, number and length as `call`.
pub data Twin { call: Record, first: Record }

// Says that two of the month's lines may be one call under two ids.
pub spec fn has_any_in(month: Month, records: [Record]) -> Bool {
  any a in records {
    month.has(a.at) and any b in records { are_twins(a, b) }
  }
}

spec fn are_twins(a: Record, b: Record) -> Bool {
  a.service == :call
    and b.service == :call
    and a.id != b.id
    and a.used > 0
    and (a.at, a.number?.full, a.used) == (b.at, b.number?.full, b.used)
}

// Returns them in the order of their items. `records` is in the file's order.
pub fn find(records: [Record]) -> List<Twin> {
  claim every twin in result {
    records.has(twin.call) and records.has(twin.first) and are_twins(twin.call, twin.first)
  }

  // Of any two that are alike, at least one is pointed out.
  claim every a in records {
    every b in records {
      if are_twins(a, b) {
        any twin in result {
          twin.call.at == a.at and (twin.call.id == a.id or twin.call.id == b.id)
        }
      }
    }
  }

  var firsts = Map<(Moment, Text?, Units), Size>(), found = Map<(Moment, Text), Twin>()
  for i, call in records {
    invariant every key, place in firsts {
      place < i and records[place].service == :call and key == key_of(records[place])
    }

    invariant every key, twin in found {
      key == (twin.call.at, twin.call.id)
        and records.has(twin.call)
        and records.has(twin.first)
        and are_twins(twin.call, twin.first)
    }

    invariant every done in records[..i] {
      if done.service == :call and done.used > 0 {
        firsts.get(key_of(done)) is some(place)
          and (records[place].id == done.id or found.has((done.at, done.id)))
      }
    }

    if call.service != :call or call.used == 0 { continue }
    first = records[firsts.get_or_insert(key_of(call), i)]

    // Lines with one id are one record, which has one item.
    if first.id != call.id and not found.has((call.at, call.id)) {
      found[(call.at, call.id)] = Twin { call, first }
    }
  }

  found.values().sorted_by(twin => (twin.call.at, twin.call.line))
}

fn key_of(call: Record) -> (Moment, Text?, Units) { (call.at, call.number?.full, call.used) }
