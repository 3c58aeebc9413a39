// What the browser keeps between visits.
import storage
import ./rules/orchard { Kind }
import ./rules/records { Records }

live slot = storage.slot("records", Records {})
pub live records = @slot.value

pub fn add_record(kind: Kind, bursts: Int) { @slot.change(it => it.add(kind, bursts)) }
