// Helpers that turn the server's replies into short texts, for tests to compare.
import server/scenarios { Reply }

// Returns the value of each of `fields` in each item of a list in the reply, without quotes. Spaces
// separate the fields' names and the values, and if there are several fields, commas end the items.
pub fn column(reply: Reply, list: Str, fields: Str) -> Text {
  names = fields.words().list()
  List
    .filled_by(
      reply.int_at("{list}.size"),
      at => names.map(name => reply.json_at("{list}.{at}.{name}")).join(" "),
    )
    .join(if names.size > 1 { ", " } else { " " })
    .replace("\"", "")
}

// Writes whole amounts without their decimals.
pub fn in_short(values: Str) -> Text { values.replace(".00", "") }
