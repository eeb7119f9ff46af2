// The replies for a request that has a bad field.
import error

// Returns a 400. `field` is the path to the value, such as "checks[2].total".
pub fn bad_field(
  field: Str,
  take reason: error.Sentence,
  code: error.Sentence = "",
) -> error.Error {
  error.with_field(error.bad_request(reason, code), field)
}

// The ids that have been read so far from a list that may have each just once.
pub type ListedIds { seen: Set<Int> }

pub fn ListedIds.new() -> ListedIds { ListedIds { seen: Set() } }

// Fails with 400 if the id, which was sent in `field`, has been added before.
pub fn ListedIds.add(edit self, field: Str, id: Int) {
  claim fails == (old @seen).has(id)
  claim every other: Int { @seen.has(other) == (other == id or (old @seen).has(other)) }

  if not @seen.add(id) { fail bad_field(field, "is listed twice") }
}
