// Takes a printed report apart, so that a test checks what a reader of it would see.
import ../report
import ../simulator
import ../workload { Workload }

pub data PrintedReport {
  switches: List<PrintedSwitch>,
  requests: List<RequestRow>,  // This is empty unless the report lists them.
  modes: List<ModeRow>,
  records: List<Text>,  // Each is a key and its value, as in "stock 9".
  totals: Totals,
}

// `cause`, `history` and `cost` are whole lines, without their labels.
pub data PrintedSwitch {
  at: Int,
  from: Text,
  to: Text,
  leader: Text,
  cause: Text,
  history: Text,
  cost: Text,
  ended_at: Int?,
  messages: Int,
  entries: Int,
}

pub data RequestRow {
  position: Int,
  name: Text,
  words: Text,
  answer: Text,
  mode: Text,
  sent: Int,
  answered: Int,
}

// `waits` has the median and the longest, as in "6 ms 9 ms", or is empty.
pub data ModeRow { name: Text, requests: Int, messages: Int, waits: Text }

pub data Totals { acknowledged: Int, requests: Int, switches: Int }

pub fn report_of(plan: Workload, lists_requests: Bool = false) -> PrintedReport {
  read_report(report.render(simulator.run(plan), plan.clients.keys(), lists_requests))
}

pub fn read_report(text: Str) -> PrintedReport {
  sections = text.split_text("\n\n").list()
  modes = rows_of(sections, "mode") else panic("there's a mode table")
  records = rows_of(sections, "record") else panic("there's a record table")
  PrintedReport {
    switches: sections.filter(section => section.starts_with("Switch")).map(read_switch),
    requests: (rows_of(sections, "position") else []).map(cells => read_request(cells)),
    modes: modes.map(cells => ModeRow {
      name: cells[0],
      requests: number(cells[1]),
      messages: number(cells[2]),
      waits: cells[3..].join(" "),
    }),
    records: records.map(cells => cells.join(" ")),
    totals: sections.filter_map(read_totals)[0],
  }
}

// The request that the cause names, such as ann#1.
pub fn PrintedSwitch.blamed(self) -> Str? { @cause.words().first_where(word => word.has('#')) }

// What a row should show for these requests' waits.
pub fn waits_of(requests: [RequestRow]) -> Text {
  waits = requests.map(row => row.answered - row.sent).sorted()
  longest = waits.last() else return ""
  "{waits[waits.size / 2]} ms {longest} ms"
}

pub fn number(word: Str) -> Int { word.to_int() else panic("the word isn't a number") }

// A count in a sentence has commas, which one in a table doesn't.
fn count(word: Str) -> Int { number(word.replace(",", "")) }

// The rows of the table that has this first heading, each as its words.
fn rows_of(sections: [Str], heading: Str) -> List<List<Str>>? {
  table = try sections.first_where(section => section.starts_with(heading))
  table.lines()[1..].map(line => line.words().list())
}

fn read_switch(section: Str) -> PrintedSwitch {
  [title, cause, history, cost] = section.lines() else panic("a switch has four lines")
  ["Switch", _, "at", time, "ms:", from, "->", to, "led", "by", leader] =
    title.split(' ').list() else panic("a switch has a time, two modes and a leader")
  ["cost", duration, _, messages, _, entries, ..] =
    cost.words().list() else panic("a cost has a time, messages and entries")
  at = number(time)
  PrintedSwitch {
    at,
    from,
    to: to.strip_suffix(",") else panic("a comma follows the modes"),
    leader,
    cause: after_label(cause, "  cause    "),
    history: after_label(history, "  history  "),
    cost: after_label(cost, "  cost     "),
    ended_at: duration.to_int().map(ms => at + ms),
    messages: count(messages),
    entries: count(entries),
  }
}

fn after_label(line: Str, label: Str) -> Text {
  line.strip_prefix(label) else panic("the line has another label")
}

fn read_request(cells: [Str]) -> RequestRow {
  end = cells.size - 6
  [answer, mode, sent, "ms", answered, "ms"] = cells[end..] else panic("a row has two times")
  RequestRow {
    position: number(cells[0]),
    name: cells[1],
    words: cells[2..end].join(" "),
    answer,
    mode,
    sent: number(sent),
    answered: number(answered),
  }
}

fn read_totals(section: Str) -> Totals? {
  [acknowledged, "of", requests, _, "acknowledged,", "with", switches, _] =
    section.words().list() else return none
  Totals { acknowledged: count(acknowledged), requests: count(requests), switches: count(switches) }
}
