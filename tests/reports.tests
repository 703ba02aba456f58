// The reports of a random session. A new call needs a row in Event and a case in one kind of
// Report, and the compiler then asks for it in each `match`.

import random
import ../navhistory { Button, Handling }

pub type Report = on_frame(FrameReport) | on_history(HistoryReport) | on_ticket(TicketReport)

pub type FrameReport =
  | create(Child)
  | remove
  | scroll(Int)
  | set_asks(Bool)
  | use
  | link(Text)
  | script(Text, Handling, Owner)
  | reload(Owner)
  | push_state(Label, Owner)
  | replace_state(Label)

pub type HistoryReport = go(Int, Owner) | press(Button) | pick(Int) | set_limit(Int)

pub type TicketReport = answer(Bool) | redirect(Text) | response | error_page | lose

// A script is mine if I prompted it.
pub type Owner = mine | unprompted

pub data Child { name: Text, source: Text }
pub data Label { url: Text, state: Text }

// How often each happens in a plain session, in one where many documents have unsaved work, in one
// where scripts are busy, and in one whose limit keeps changing.
pub table Event | plain: Int | with_work: Int | with_scripts: Int | with_limits: Int {
  create        | 8          | 8              | 8                 | 16
  remove        | 1          | 1              | 2                 | 3
  scroll        | 2          | 0              | 0                 | 2
  set_asks      | 1          | 12             | 2                 | 3
  use           | 0          | 0              | 6                 | 6
  link          | 6          | 6              | 5                 | 11
  assign        | 2          | 1              | 10                | 12
  replace       | 1          | 1              | 2                 | 3
  reload        | 1          | 2              | 2                 | 3
  push_state    | 1          | 1              | 5                 | 6
  replace_state | 1          | 0              | 0                 | 1
  go            | 6          | 4              | 4                 | 10
  back          | 0          | 0              | 3                 | 3
  forward       | 0          | 0              | 2                 | 2
  menu          | 1          | 1              | 2                 | 3
  answer        | 4          | 18             | 6                 | 10
  redirect      | 2          | 2              | 2                 | 4
  respond       | 24         | 24             | 28                | 52
  lose          | 1          | 1              | 1                 | 2
  set_limit     | 0          | 0              | 0                 | 3
}

// `pick` chooses the frame or the ticket, and `value` chooses everything else.
pub data Step { event: Event, pick: u8, value: u8, is_unprompted: Bool }

const urls: List<Text> = ["a", "b", "c", "d", "a#1", "a#2", "b#1"]
const deltas: List<Int> = [-1, -1, -1, 1, 1, -2, 2, -3, -5, 4, 0]
const limits: List<Int> = [2, 3, 3, 4, 5, 7, 12, 12, 99, 99, 1]

pub fn report_of(step: Step) -> Report {
  value = step.value
  url = urls[value % urls.size]
  label = Label { url, state: "{value}" }
  owner: Owner = if step.is_unprompted { :unprompted } else { :mine }
  match step.event {
    :create => {
      // A frame usually has the same source each time, or else few would be restored.
      source = if value < 64 { url } else { urls[value % 2] }
      :on_frame(:create(Child { name: if value % 2 == 0 { "l" } else { "r" }, source }))
    }
    :remove => :on_frame(:remove)
    :scroll => :on_frame(:scroll(value))
    :set_asks => :on_frame(:set_asks(value % 3 > 0))
    :use => :on_frame(:use)
    :link => :on_frame(:link(url))
    :assign => :on_frame(:script(url, :push, owner))
    :replace => :on_frame(:script(url, :replace, owner))
    :reload => :on_frame(:reload(owner))
    :push_state => :on_frame(:push_state(label, owner))
    :replace_state => :on_frame(:replace_state(label))
    :go => :on_history(:go(deltas[value % deltas.size], owner))
    :back => :on_history(:press(:back))
    :forward => :on_history(:press(:forward))
    :menu => :on_history(:pick(Int(value % 12) - 1))
    :set_limit => :on_history(:set_limit(limits[value % limits.size]))
    :answer => :on_ticket(:answer(value % 4 > 0))
    :redirect => :on_ticket(:redirect(url))
    :respond => :on_ticket(if value % 8 == 7 { :error_page } else { :response })
    :lose => :on_ticket(:lose)
  }
}

// Generated lists seldom get as far as a deep tree with a long history.
pub fn draw_steps(
  seed: u32,
  count: Int,
  weight_of: fn(Event) -> Int,
  unprompted_percent: Int,
) -> List<Step> {
  var rng = random.new(seed), events = List<Event>(), steps = List<Step>()
  for event in Event.all { events.grow_by(weight_of(event), event) }
  for _ in 0..count {
    event = events[rng.below(events.size)]
    is_unprompted = rng.below(100) < unprompted_percent
    steps.push(Step { event, pick: u8(rng.below(256)), value: u8(rng.below(256)), is_unprompted })
  }

  steps
}
