// **No lost work** and **No overruling**, as the user sees them. This watches the reports and
// instructions of a session, and knows nothing of the model or the library. Frames are known by the
// model's paths.

import ../core/instructions { FrameId, Instruction, Ticket }
import ./reports { FrameReport, HistoryReport, Owner, TicketReport }

// Each commit makes a new one, with a new number.
data Document { number: Int, has_work: Bool = false, my_push: Push? = none }

// An entry that I pushed, and which of my navigations that was.
data Push { navigation: Int, url: Text, state: Text }

// Who or what a navigation began with.
type Origin = my_link | my_other_action | page

data Navigation {
  origin: Origin = :page,
  is_reload: Bool = false,
  has_loaded: Bool = false,
  questions: Int = 0,
  may_take: List<Int> = [],
  may_take_all: Bool = false,
  has_to_spare: List<Int> = [],  // The user has chosen to stay in these since it began.
}

pub type User {
  documents: Map<Text, Document> = Map.of_pairs([("", Document { number: 0 })]),
  last_document: Int = 0,
  navigations: List<Navigation> = [Navigation {}],
  navigation_of: Map<Ticket, Int> = Map(),
  pub readonly last_traversal: Int = 0,         // The number of the latest Back or Forward.
  asked_about: Map<Ticket, List<Int>> = Map(),  // For each question that's still open.
  my_tickets: Set<Ticket> = Set(),

  // Whether the latest report is my doing, or a frame's removal.
  may_be_interrupted: Bool = false,
}

pub fn User.new() -> User { User {} }

// This and the next two see a report that the page has accepted, and return the number of the
// navigation that its reply belongs to.
pub fn User.see_frame_report(edit self, path: Str, report: FrameReport) -> Int {
  match report {
    :create(_) | :scroll(_) | :use | :replace_state(_) => @begin_navigation(:page)
    :link(_) => @begin_navigation(:my_link)
    :script(_, _, owner) => @begin_navigation(origin_of(owner))
    :reload(owner) => @begin_navigation(origin_of(owner), is_reload: true)
    :set_asks(has_work) => {
      @documents[path].has_work = has_work
      @begin_navigation(:page)
    }
    :push_state(to, owner) => {
      navigation = @begin_navigation(origin_of(owner))
      if owner is :mine {
        @documents[path].my_push = Push { navigation, url: to.url, state: to.state }
      }

      navigation
    }
    :remove => {
      @forget_frame(path)
      @may_be_interrupted = true
      @last_traversal  // A removal can let that go on.
    }
  }
}

pub fn User.see_history_report(edit self, report: HistoryReport, reply: [Instruction]) -> Int {
  (origin, sets_out): (Origin, Bool) = match report {
    :go(delta, owner) => (origin_of(owner), delta != 0)
    :press(_) => (:my_other_action, true)
    :pick(_) => (:my_other_action, not reply.is_empty())
    :set_limit(_) => (:page, false)
  }

  navigation = @begin_navigation(origin)
  if sets_out { @last_traversal = navigation }
  navigation
}

pub fn User.see_ticket_report(edit self, ticket: Ticket, report: TicketReport) -> Int {
  @may_be_interrupted = @is_waiting_for(ticket) or report is :answer(false)
  if report is :answer(may_leave) { @answer(ticket, may_leave) }

  // A ticket that was never issued belongs to a navigation that never began.
  @navigation_of.get(ticket) else 0
}

fn origin_of(owner: Owner) -> Origin {
  if owner is :mine { :my_other_action } else { :page }
}

fn User.begin_navigation(edit self, origin: Origin, is_reload: Bool = false) -> Int {
  @may_be_interrupted = origin is not :page
  @navigations.push(Navigation { origin, is_reload })
  @navigations.size - 1
}

pub fn User.is_waiting_for(self, ticket: Ticket) -> Bool { @my_tickets.has(ticket) }

fn User.forget_frame(edit self, path: Str) {
  @documents.retain((other, _) => not other.starts_with(path))
}

fn User.answer(edit self, ticket: Ticket, may_leave: Bool) {
  asked = @asked_about.swap_remove(ticket) else return
  if not may_leave {
    for edit each in @navigations { each.has_to_spare.extend(asked) }
    return
  }

  edit navigation = @navigations[@navigation_of[ticket]]
  navigation.may_take.extend(asked)
  navigation.may_take_all = navigation.has_loaded
}

// Sees one instruction of the reply to a report about this navigation.
pub fn User.watch(edit self, instruction: Instruction, number: Int, paths: Map<FrameId, Text>) {
  match instruction {
    :load(load) => {
      @navigation_of[load.ticket] = number
      @navigations[number].has_loaded = true

      // Unless it's a link's, a load in a frame that has no document is nobody's.
      origin = @navigations[number].origin
      if origin is :my_link or (origin is :my_other_action and @documents.has(paths[load.frame])) {
        @my_tickets.add(load.ticket)
      }
    }
    :ask_before_leaving(question) => {
      asked = question.frames.map(frame => @documents[paths[frame]])
      expect asked.all(document => @needs_yes(number, document))
      @navigation_of[question.ticket] = number
      if @navigations[number].origin is not :page { @my_tickets.add(question.ticket) }
      @asked_about[question.ticket] = asked.map(document => document.number)
      @navigations[number].questions += 1
      expect @navigations[number].questions <= 2
    }
    :commit(to) => {
      for path, document in @documents {
        if not path.starts_with(paths[to.frame]) { continue }
        expect not @needs_yes(@navigation_of[to.ticket], document)
        expect not @navigations[@navigation_of[to.ticket]].has_to_spare.has(document.number)
      }

      // A reload leads nowhere else, so it mustn't cost me what I've pushed since it began.
      began = @navigation_of[to.ticket]
      if @navigations[began].is_reload
          and @documents.get(paths[to.frame])?.my_push is some(push)
          and push.navigation > began {
        expect to.url == push.url.bytes and to.state == push.state.bytes
      }

      @forget_frame(paths[to.frame])
      @last_document += 1
      @documents[paths[to.frame]] = Document { number: @last_document }
    }
    :abort(ticket) => {
      expect @may_be_interrupted or not @is_waiting_for(ticket)
      @asked_about.swap_remove(ticket)
    }
    :change_address(_) | :restore_scroll(_) => {}
  }
}

fn User.needs_yes(self, number: Int, document: Document) -> Bool {
  navigation = @navigations[number]
  document.has_work and not navigation.may_take_all and not navigation.may_take.has(document.number)
}
