// Puts back together the messages that were sent as IRCv3 multiline batches.
import ./charset
import ./message { Message }

const concat_tag = "draft/multiline-concat"

// A PRIVMSG or a NOTICE, with its target and its text.
pub type Speech = Message where it.params.size >= 2

// The tags of the whole message, such as its time, come on the line that opens its batch.
data Batch { tags: Map<Text, Text>, lines: List<Speech> = [] }

pub type Joiner { open: Map<Text, Batch> = Map() }

pub fn Joiner.new() -> Joiner { Joiner {} }

// Returns the lines that are now complete. A batch's lines are held until it closes.
pub fn Joiner.add(edit self, take line: Message) -> List<Message> {
  match (line.command[..], line.params[..]) {
    ("BATCH", [marked_id, "draft/multiline", ..]) if marked_id.starts_with("+") => {
      // If the log has a gap, an earlier batch with this id may never have closed.
      id = charset.to_text(marked_id[1..])
      abandoned = @close(id)
      @open[id] = Batch { tags: line.tags }
      return abandoned
    }
    ("BATCH", [marked_id, ..]) if marked_id.starts_with("-") => {
      return @close(charset.to_text(marked_id[1..]))
    }
    ("PRIVMSG" | "NOTICE", [_, _, ..]) => if line.tags.get("batch") is some(id) and @open.has(id) {
      @open[id].add(line)
      return []
    }
    else => {}
  }

  [line]
}

// Returns the lines of all the batches that are still open.
pub fn Joiner.close_all(edit self) -> List<Speech> {
  var lines = List<Speech>()
  for _, batch in @open { lines.extend(batch.lines) }
  @open.clear()
  lines
}

fn Joiner.close(edit self, id: Str) -> List<Message> { @open.swap_remove(id)?.lines else [] }

fn Batch.add(edit self, take line: Speech) {
  // Latin-1 letters on each side of a join mustn't be read together as one UTF-8 character.
  line.params[1] = charset.to_text(line.params[1]).into_bytes()
  if line.tags.has(concat_tag) and edit @lines.last() is some(previous) {
    return previous.params[1].extend(line.params[1])
  }

  var tags = copy @tags
  for key, value in line.tags {
    if key != "batch" { tags[key] = value }
  }

  @lines.push(Message { ..line, tags })
}
