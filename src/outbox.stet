// What one client has yet to be sent, and the limit on how far it may fall behind.
//
// Stand-ins can play a whole week at once, which no client could keep up with. So the news of one
// week's moves is exempt from the limit, and the rest of the text is the backlog.

pub const max_backlog = 64 << 10  // A client that falls further behind is disconnected.

pub data Outbox {
  text: Text = "",
  is_last: Bool = false,     // If this is set, the connection ends once the text has been sent.
  backlog: Int = 0,          // in bytes
  exempt_week: Int? = none,  // the week whose moves are in the text, but not in the backlog
}

pub fn Outbox.add(edit self, text: Str) {
  if @is_last { return }
  @is_last = @backlog + text.size > max_backlog
  @backlog += text.size + 1
  @add_line(if @is_last { "You fell too far behind." } else { text })
}

// Adds news of this week's moves, without counting it.
pub fn Outbox.add_exempt(edit self, text: Str, week: Int) {
  // However long that week's news is, it's all kept, and leaves as much room as there was.
  claim if not old @is_last and (old @exempt_week is none or old @exempt_week == week) {
    not @is_last and @text == old @text + text + "\n" and @backlog == old @backlog
  }

  if @is_last { return }

  // A second week's moves do count, or a slow client's outbox could grow for ever.
  if @exempt_week is some(earlier) and earlier != week { return @add(text) }
  @exempt_week = week
  @add_line(text)
}

fn Outbox.add_line(edit self, text: Str) {
  @text.add(text)
  @text.add("\n")
}
