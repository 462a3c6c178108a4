// How each part of a decoded conversation is worded.
import json
import time
import ./charset { to_text }
import ./formatting
import ./message { Message }

// Something that a person does, other than speak. An empty reason is the same as none.
pub type Deed =
  | join
  | part(reason: [u8]?)
  | kick(nick: [u8], reason: [u8]?)
  | set_topic(topic: [u8])
  | change_nick(nick: [u8])
  | quit(reason: [u8]?)

pub fn heading(title: [u8]) -> Text { "== {to_text(title)} ==" }

// The line's time, then its description, and then its tags if they're wanted.
pub fn entry(line: Message, description: Str, shows_tags: Bool) -> Text {
  timestamp(line) + description + if shows_tags { describe_tags(line) } else { "" }
}

pub fn describe_deed(actor: [u8], deed: Deed) -> Text {
  words: Text = match deed {
    :join => "joined"
    :part(reason) => "left{describe_reason(reason)}"
    :kick(nick, reason) => "kicked {to_text(nick)}{describe_reason(reason)}"
    :set_topic("") => "cleared the topic"
    :set_topic(topic) => "set the topic: {readable(topic)}"
    :change_nick(nick) => "is now {to_text(nick)}"
    :quit(reason) => "quit{describe_reason(reason)}"
  }

  "-- {to_text(actor)} {words}"
}

// `audience` is a target such as @#room, if the line is for just some of a channel's members.
pub fn describe_speech(command: Str, speaker: [u8], audience: [u8]?, text: [u8]) -> Text {
  var who = to_text(speaker)
  if audience is some(target) { who.add(" to {to_text(target)}") }

  is_notice = command == "NOTICE"
  opened = text.strip_prefix("\u{1}") else {
    return if is_notice { "-{who}- {readable(text)}" } else { "<{who}> {readable(text)}" }
  }

  request = opened.strip_suffix("\u{1}") else opened
  (verb, rest) = request.cut(' ')
  if verb == "ACTION" and not is_notice { return "* {who} {readable(rest else "")}" }
  "-- {who} sent CTCP {if is_notice { "reply " } else { "" }}{readable(request)}"
}

fn describe_reason(reason: [u8]?) -> Text {
  if reason is some(text) and not text.is_empty() { " ({readable(text)})" } else { "" }
}

fn readable(text: [u8]) -> Text {
  // Most text is UTF-8, and needn't be copied first.
  plain = if text.utf8() is some(valid) {
    formatting.strip(valid)
  } else {
    formatting.strip(to_text(text))
  }

  plain.replace("\t", " ")
}

// In UTC, or nothing if the line has no valid time tag.
fn timestamp(line: Message) -> Text {
  moment = time.parse(line.tags.get("time") else return "") else return ""
  "[{time.date(moment)} {"{time.time_of_day(moment)}".cut('.').0}] "
}

fn describe_tags(line: Message) -> Text {
  if line.tags.is_empty() { "" } else { "  {json.encode(line.tags)}" }
}
