// Decides what each frame of a page should load. The engine reports what happens to a Page, and
// carries out the instructions that each call returns.
//
// This file has just the exports. The steps behind them are in its parts.

part checks, scripts, navigation, traveling, terms, proofs/steps

// A panic would take the engine's process with it, so a release has to prove each index and lookup.
// `must not panic` would also need a limit on each counter.
must only panic explicitly

import ./core/address { is_fragment_link, is_same_resource }
import ./core/consent { Consent }
import ./core/frames {
  Frames, below_has_gone, has_no_repeats, main_id, nesting_is_kept, outlast_a_drop, stay_recorded,
  stays_within,
}
import ./core/history { EntryFrame, History, Limit, entries_stay_the_same, room_is_made_in_order }
import ./core/instructions {
  ChangeAddress, Commit, FrameId, Instruction, Load, Question, RestoreScroll, Ticket, commits,
  loaded_frames, only_aborts,
}
import ./core/requests { Navigation, Purpose, Request, Requests, Stage, as_held, clash }
import ./core/track { DocumentId, Scroll, Visit }
import ./core/traversal { Plan }

// Why a call was turned down. Such a call changes nothing.
pub type Problem =
  // The frame has gone, or never existed.
  | no_such_frame
  // The frame has no document yet, so that can't have done this.
  | empty_frame
  // Back or Forward is leaving this frame's document, which isn't allowed to get in its way.
  | being_left
  // Another frame in the same document has this name.
  | name_taken
  // The main frame lasts as long as the page.
  | main_frame_stays
  // The history doesn't reach that far.
  | no_such_entry
  // The frame shows an error page, which can't scroll, relabel or add to the visit it stands in
  // for.
  | error_page
  // It's unprompted, and would end one of the user's navigations, or go forward.
  | overrules_user
  // A limit on the history's length has to be at least 2.
  | limit_too_low

// What a script's navigation does to the history.
pub type Handling =
  // Adds an entry, like location.assign.
  | push
  // Takes the place of the frame's current visit, like location.replace.
  | replace

pub type Button = back | forward

pub data NewFrame { frame: FrameId, instructions: List<Instruction> }

// One tab: its frames, their joint history, and the navigations that are under way.
pub type Page {
  history: History,
  frames: Frames,
  requests: Requests = Requests.new(),

  // The frames whose next entry leaves no hop, even if it's unprompted.
  used: Set<FrameId> = Set(),

  limit: Limit? = none,
}
  // **No long history.**
  claim if @limit is some(most) { @history.length() <= most }
  claim every pub method except [set_limit] { @limit == old @limit }

  // **No failed lookup.** Whatever one part names is in another.
  claim @frames.are_recorded_in(@history)
  claim every _, request in @requests.open { can_serve(@history, @frames, request) }

  // **No stale page.** Whatever is reported, a ticket that has ended never counts again.
  claim every method { @requests.follows(old @requests) }

  // **No lost work**, and **No overruling.** A traversal keeps its owner, and only an answer can
  // give it more to take.
  claim every pub method except [go, go_unprompted, button_pressed, entry_picked, answered] {
    @travels_only_for(old self, (old @requests).loading_traversal())
  }

  // **No overruling.** No unprompted navigation is under way in or above a frame with one of the
  // user's.
  claim every _, first in @requests.open {
    every _, second in @requests.open { not would_overrule(@frames, first, second) }
  }

  // **No trap.** These exceptions are the user's own doing. `button_pressed` claims it for Back.
  claim every pub method except [
    frame_used,
    link_clicked,
    script_navigated,
    state_pushed,
    reload,
    go,
    button_pressed,
    entry_picked,
  ] { @sets_no_trap(old self) }

  // **No half-done call.** A call that's turned down changes nothing.
  claim every pub method {
    if fails { identical(self, old self) }
  }

export const main_frame: FrameId = main_id

// Begins with one entry, whose main frame already shows `url`.
export fn Page.new(url: [u8]) -> Page { Page { history: History.new(url), frames: Frames.new() } }

// How many entries the history has.
export fn Page.length(self) -> Int { @history.length() }

// The index of the current entry, from 0. It doesn't move until a navigation commits.
export fn Page.position(self) -> Int {
  claim if @has_no_forward_entries() { result == @length() - 1 }

  @history.index_of(@history.position)
}

// Lists the frames of an entry, each followed by the frames inside it.
export fn Page.entry(self, index: Int) -> List<EntryFrame> fails Problem {
  claim fails == not 0 <= index < @length()

  if not 0 <= index < @length() { fail :no_such_entry }
  @history.entry(@history.entries.at(index))
}

// Sets the most entries that the history keeps, and drops any that don't fit. The hops before
// the current one go first, and then the other entries before it, each oldest first.
// Then forward ones go, furthest first. The current entry stays, and so does one that Back or
// Forward is going to. The rest are numbered from 0 again. Nothing loads, and no ticket ends.
export fn Page.set_limit(edit self, limit: Int) fails Problem {
  claim fails == (limit < 2)
  claim if succeeds {
    @limit == limit and @length() == min((old self).length(), limit)
  }

  claim @history.has_dropped_in_order(old @history, (old self).heading())

  // **No harm from a drop.**
  claim identical(@frames, old @frames)
    and identical(@requests, old @requests)
    and identical(@used, old @used)
  claim @history.has_only_dropped(old @history)
  claim every id, _ in @frames.by_id { @current_visit(id) == (old self).current_visit(id) }

  if limit < 2 { fail :limit_too_low }
  @history.drop_down_to(limit, @heading())
  proof outlast_a_drop(@frames, old @history, @history)
  @limit = limit
}

// The document in `parent` made a frame, whose source is `url`. If the history has a frame with
// that name and that source in that document, it loads what that one showed instead. So a name has
// to be the same each time that the document is loaded. One with that name and another source is
// forgotten, as a removed frame is.
export fn Page.frame_created(edit self, parent: FrameId, name: [u8], url: [u8]) -> NewFrame
    fails Problem {
  claim fails == (not (old self).owns_visit(parent) or (old @frames).at(parent).children.has(name))
  claim if succeeds { commits(result.instructions).is_empty() }
  claim if succeeds { @frames.keeps_documents(old @frames, result.frame) }
  claim @keeps_users_tickets(old self)

  // **No wrong frame.** All that it ever loads from the history comes from this track.
  claim if succeeds { @history.source(@frames.at(result.frame).track) == url }
  claim if succeeds { @is_loading(result.instructions, @first_load(result.frame)) }

  // **Back means back.**
  spec known = (old @history).child((old self).current_visit(parent).document, name)
  claim if succeeds {
    if known is some(track) and (old @history).source(track) == url {
      @frames.track_of(result.frame) == track and @has_history_of(old self)
    } else {
      @history.has_new_frame(old @history, @frames.at(result.frame).track, url, known)
    }
  }

  claim if succeeds and known is none { @history.extends(old @history) }

  @check_owns_visit(parent)
  if @frames.at(parent).children.has(name) { fail :name_taken }

  prove every _, live in @frames.by_id { known != live.track }
  track = @history.embed(@current_visit(parent).document, name, url)
  proof stay_recorded(@frames, old @history, @history, known)
  frame = @frames.add(parent, name, track)
  proof nesting_is_kept(old @frames, @frames)
  var out = List<Instruction>()
  @load(@first_load(frame), edit out)
  NewFrame { frame, instructions: out }
}

// A document took one of its frames out, so the history forgets what that frame showed. Don't
// report the frames that go because their document is being left.
export fn Page.frame_removed(edit self, frame: FrameId) -> List<Instruction> fails Problem {
  claim fails == (not (old @frames).has(frame) or frame == main_frame)
  claim if succeeds { @keeps_wishes(old self, result) }

  // **No stale page.**
  claim if succeeds { @commits_only_live(old self, result) }
  claim if succeeds {
    every id, _ in old @frames.by_id {
      if (old @frames).is_within(id, frame) { @has_ended(old self, id) }
    }
  }

  // **No lost work.**
  spec consent = (old @requests).loading_traversal()?.consent.value else Consent {}
  claim if succeeds {
    every id, _ in old @frames.by_id {
      (old @frames).is_within(id, frame) or (old self).keeps_work_in(id, consent, commits(result))
    }
  }

  claim if consent.is_late { @has_no_new_question(old self) }

  // **No lost work.** A removal doesn't get a traversal past its question, or another frame's load.
  claim every _, waiting in old @requests.open {
    if succeeds
        and waiting.purpose is :traversal(_)
        and waiting.stage is not :held
        and not (old @frames).is_within(waiting.frame, frame) {
      @history.position == old @history.position
        and loaded_frames(result).is_empty()
        and commits(result).is_empty()
    }
  }

  // **No overruling.** The user's other tickets stay open, unless they were a traversal's that has
  // arrived.
  claim every ticket, request in old @requests.open {
    if request.is_users() and not (old @frames).is_within(request.frame, frame) {
      @requests.open.get(ticket) == request or request.purpose == :traversal(@history.position)
    }
  }

  // **No needless reload.**
  claim if succeeds and (old @requests).destination() is some(entry) {
    (old self).needs_all_loads(result, entry)
  }

  @check_exists(frame)
  parent = @frames.at(frame).parent else fail :main_frame_stays

  var out = List<Instruction>()

  // This is read first, since the frame may take the traversal's last load with it.
  under_way = @requests.loading_traversal()
  within = Set.of(@frames.subtree(frame))
  @requests.abort_where(request => within.has(request.frame), edit out)
  @history.forget_frame(@current_visit(parent).document, @frames.at(frame).name)
  @frames.remove(frame)
  @used.remove_all(within)
  proof nesting_is_kept(old @frames, @frames)
  proof stay_recorded(@frames, old @history, @history, (old @frames).track_of(frame))
  spec rest = self
  prove every id, _ in old @frames.by_id {
    if (old @frames).is_within(id, frame) { @has_ended(old self, id) }
  }

  prove @sets_no_trap(old self)
  prove if (old self).is_left_alone() and under_way?.purpose is some(:traversal(entry)) {
    entry <= @history.position
  }

  if under_way is some(navigation) and navigation.purpose is :traversal(entry) {
    @advance_traversal(entry, navigation, edit out)
  }

  // The prover finds this by itself, but only by its longer search.
  proof if under_way?.purpose is some(:traversal(entry)) {
    needs_the_same_loads(old self, rest, entry)
  }

  prove if (old self).is_left_alone() { @sets_no_trap(rest) }
  prove @sets_no_trap(old self)
  prove not @frames.has(frame)
  prove @frames.is_part_of(rest.frames) and @requests.follows(rest.requests)
  proof keeps_the_work_that_remains(old self, rest, consent, commits(out))
  proof commits_end_inner_frames(old self, self, out)
  out
}

// The frame's document is now scrolled to here. A return to the current visit will restore that.
export fn Page.scrolled(edit self, frame: FrameId, to: Scroll) fails Problem {
  claim fails == not (old self).owns_visit(frame)
  claim identical(@frames, old @frames) and identical(@requests, old @requests)

  // **Back means back.**
  claim if succeeds {
    @has_relabeled(old self, frame, Visit { ..(old self).current_visit(frame), scroll: to })
  }

  @check_owns_visit(frame)
  @save_scroll(frame, to)
}

// Says whether the frame's document wants to be asked before it's left, as one with a beforeunload
// handler does. That applies to navigations that are under way too, and ends with the document.
export fn Page.set_asks_before_leaving(edit self, frame: FrameId, asks: Bool) fails Problem {
  claim fails == not (old self).has_document(frame)

  // **No lost work.**
  claim if succeeds { @frames.by_id.get(frame)?.asks_before_leaving == asks }
  claim @frames.keeps_documents(old @frames, frame)
  claim @has_history_of(old self) and identical(@requests, old @requests)

  @check_has_document(frame)
  @frames.set_asks(frame, asks)
  proof nesting_is_kept(old @frames, @frames)
}

// The user clicked or typed in this frame's document. That frame, and none above or below it,
// counts as used until it adds an entry or gets another document, or any Back or Forward arrives.
export fn Page.frame_used(edit self, frame: FrameId) fails Problem {
  claim fails == not (old self).has_document(frame)
  claim if succeeds {
    every id: FrameId { @used.has(id) == (id == frame or (old @used).has(id)) }
  }

  claim @has_page_of(old self) and identical(@requests, old @requests)

  @check_has_document(frame)
  @used.add(frame)
}

// The user followed a link that targets this frame.
export fn Page.link_clicked(edit self, frame: FrameId, url: [u8]) -> List<Instruction>
    fails Problem {
  claim fails == not (old @frames).has(frame)
  claim if succeeds {
    commits(result).is_empty() and identical(@frames, old @frames)
  }

  claim if succeeds {
    @has_superseded(old self, frame) and @has_begun(old self, frame, url, :push, false, result)
  }

  @check_exists(frame)

  var out = List<Instruction>()
  @navigate(frame, url, :push, is_unprompted: false, edit out)
  out
}

// A script sent this frame to another address, after a click or a key.
export fn Page.script_navigated(
  edit self,
  frame: FrameId,
  url: [u8],
  handling: Handling,
) -> List<Instruction> fails Problem {
  claim fails == not (old self).may_navigate(frame)

  @follow_script(frame, url, handling, is_unprompted: false)
}

// Like `script_navigated`, for a script or a refresh header that no click or key led to. It's
// turned down if it would end one of the user's navigations, at once or by replacing a document
// above it.
export fn Page.script_navigated_unprompted(
  edit self,
  frame: FrameId,
  url: [u8],
  handling: Handling,
) -> List<Instruction> fails Problem {
  claim fails == (not (old self).may_navigate(frame) or (old self).script_overrules(frame, url))

  @follow_script(frame, url, handling, is_unprompted: true)
}

// A script added an entry within its document, by history.pushState. That aborts a reload of the
// frame, which would overwrite the entry. Any other load of the frame goes on, since pages often do
// this as a link is clicked. Unless it's turned down, the engine sets the address.
export fn Page.state_pushed(edit self, frame: FrameId, url: [u8], state: [u8]) -> List<Instruction>
    fails Problem {
  claim fails == not (old self).may_push(frame)

  @push_state(frame, url, state, is_unprompted: false)
}

// Like `state_pushed`, when no click or key led to it. It leaves a reload alone, and it's turned
// down during the user's Back or Forward.
export fn Page.state_pushed_unprompted(
  edit self,
  frame: FrameId,
  url: [u8],
  state: [u8],
) -> List<Instruction> fails Problem {
  claim fails == (not (old self).may_push(frame) or (old self).user_is_traversing())

  @push_state(frame, url, state, is_unprompted: true)
}

// A script relabeled its current visit, by history.replaceState. That isn't a navigation.
export fn Page.state_replaced(edit self, frame: FrameId, url: [u8], state: [u8]) fails Problem {
  claim fails == not (old self).owns_visit(frame)
  claim identical(@frames, old @frames) and identical(@requests, old @requests)
  claim if succeeds {
    @has_relabeled(old self, frame, Visit { ..(old self).current_visit(frame), url, state })
  }

  @check_owns_visit(frame)
  @overwrite(frame, Visit { ..@current_visit(frame), url, state })
}

// Loads the frame's current visit again. Its frames and its scroll position are restored.
export fn Page.reload(edit self, frame: FrameId) -> List<Instruction> fails Problem {
  claim fails == not (old self).may_navigate(frame)

  @load_again(frame, is_unprompted: false)
}

// Like `reload`, when no click or key led to it. It's turned down if it would end one of the user's
// navigations, at once or by replacing a document above it.
export fn Page.reload_unprompted(edit self, frame: FrameId) -> List<Instruction> fails Problem {
  claim fails == (not (old self).may_navigate(frame) or (old self).load_overrules(frame))

  @load_again(frame, is_unprompted: true)
}

// Goes back if `delta` is negative, and forward if it's positive. If the page is already on its way
// to an entry, `delta` counts from there, so going by -1 twice goes back two.
export fn Page.go(edit self, delta: Int) -> List<Instruction> fails Problem {
  claim fails == not (old self).reaches(delta)

  @go_by(delta, is_unprompted: false)
}

// Like `go`, for a history.go that no click or key led to. It's turned down if `delta` is positive,
// or if it would end one of the user's navigations.
export fn Page.go_unprompted(edit self, delta: Int) -> List<Instruction> fails Problem {
  claim fails == (not (old self).reaches(delta) or (old self).go_overrules(delta))

  @go_by(delta, is_unprompted: true)
}

// The entry that a press of this button would go to, or none if the button should be grayed out. It
// counts from the entry that the page is on its way to, or else the current one. It skips those
// that have the same frames and visits as that one, and each hop: an entry whose next one was added
// unprompted, by a frame that didn't count as used.
export fn Page.button_target(self, button: Button) -> Size? {
  spec from = @history.index_of(@heading())
  claim if result is some(target) { target < @length() and not @button_skips(target) }
  claim if result is some(target) {
    if button is :back { target < from } else { target > from }
  }

  claim every index: Size {
    if button is :back and (result else -1) < index < from { @button_skips(index) }
  }

  claim every index: Size {
    if button is :forward and from < index < (result else @length()) { @button_skips(index) }
  }

  stop = match button {
    :back => @history.next_stop(@heading(), :earlier)
    :forward => @history.next_stop(@heading(), :later)
  }

  @history.index_of(try stop)
}

// The user pressed Back or Forward, which is like a `go` to the entry that `button_target` names.
export fn Page.button_pressed(edit self, button: Button) -> List<Instruction> fails Problem {
  claim fails == ((old self).button_target(button) is none)

  // **No misleading button.**
  claim if succeeds and (old self).button_target(button) is some(index) {
    @has_sent_user_to(old self, (old @history).entries.at(index), result)
  }

  // **No trap.**
  claim if button is :back { @sets_no_trap(old self) }

  index = @button_target(button) else fail :no_such_entry
  @entry_picked(index)
}

// The user picked an entry from the history menu, by its index. That's like a `go` to that entry,
// whatever is under way, so it does nothing if the page is already on its way there.
export fn Page.entry_picked(edit self, index: Int) -> List<Instruction> fails Problem {
  claim fails == not 0 <= index < (old self).length()

  // **No misleading menu.**
  claim if succeeds {
    target = (old @history).entries.at(index)
    if target == (old self).heading() {
      result.is_empty() and identical(self, old self)
    } else {
      @has_sent_user_to(old self, target, result)
    }
  }

  // **No trap.**
  claim if index < (old @history).index_of((old self).heading()) { @sets_no_trap(old self) }

  if not 0 <= index < @length() { fail :no_such_entry }
  @go(index - @history.index_of(@heading()))
}

// The answer to an `ask_before_leaving`. That ends its ticket.
export fn Page.answered(edit self, ticket: Ticket, may_leave: Bool) -> List<Instruction> {
  // **No stale page.**
  claim if not (old self).is_at(ticket, :asking) { result.is_empty() and identical(self, old self) }
  claim @commits_only_live(old self, result)
  claim if (old self).is_at(ticket, :asking) { not @is_open(ticket) }

  // **No old future.** A yes starts the very navigation that was asked about.
  spec question = (old @requests).at_stage(ticket, :asking)
  claim if question is some(asked) and may_leave and not asked.consent.is_late {
    @has_gone_ahead(old self, Request { ..asked, stage: :loading }, result)
      and commits(result).is_empty()
  }

  // A late yes lets the held responses commit.
  claim if question is some(asked) and may_leave and asked.consent.is_late {
    if asked.purpose is :traversal(entry) {
      @has_advanced(old self, entry, asked.navigation(), result)
    } else {
      asked.response is some(held)
        and @has_shown(old self, held, (old @requests.open)[held], result)
    }
  }

  // **No lost place.**
  claim if not may_leave {
    @has_page_of(old self) and @requests.issued == old @requests.issued and only_aborts(result)
  }

  // **No lost work.** A yes is for its own navigation, and no answer leads to another question.
  claim @keeps_wishes(old self, result) and @has_no_new_question(old self)
  claim @travels_only_for(old self, if may_leave { question?.navigation() } else { none })

  // **No overruling.** Only the user's own no can end their navigation from another's question.
  claim if may_leave and not (old self).is_users_ticket(ticket) { @keeps_users_tickets(old self) }

  // After a no, nothing that's still under way would take a document that was asked about.
  claim if question is some(asked) and not may_leave {
    every _, other in @requests.open {
      every id, _ in @frames.by_id {
        not (asked.consent.names(@frames, id) and @would_take(other, id))
      }
    }
  }

  // The no ends its own navigation, and of the others only those.
  claim if question is some(asked) and not may_leave {
    every other, request in old @requests.open {
      @is_open(other)
        == not (request.frame == asked.frame
          or (request.purpose is :traversal(_) and asked.purpose is :traversal(_))
          or asked.consent.is_at_stake(@frames, request.frame))
    }
  }

  // **No needless reload.**
  claim if (old @requests.open).get(ticket)?.purpose is some(:traversal(entry)) {
    (old self).needs_all_loads(result, entry)
  }

  request = @requests.at_stage(ticket, :asking) else return []

  var out = List<Instruction>()
  @requests.finish(ticket)
  prove request.is_users() or @keeps_users_tickets(old self)
  if not may_leave {
    @stay(request, edit out)
  } else if request.purpose is :traversal(entry) {
    prove request.consent.is_late or not @is_traversing()
    prove request.is_users() or not (old self).user_is_navigating()
    spec agreed = self
    @advance_traversal(entry, request.navigation(), edit out)
    prove not @is_open(ticket) and @has_no_new_question(old self)
    proof advances_from_either(old self, agreed, self, entry, request.navigation(), out)
    proof sets_out_by_advancing(agreed, self, entry, request.navigation(), out)
    proof sets_out_from_either(old self, agreed, self, entry, request.navigation(), out)
  } else if request.response is some(response) {
    prove @is_users_ticket(response) == request.is_users()
    @show(response, edit out)
    prove not @is_open(ticket) and @has_no_new_question(old self)
  } else {
    @load(Request { ..request, stage: :loading }, edit out)
  }

  proof commits_end_inner_frames(old self, self, out)
  out
}

// A load was answered by a redirect. That ends its ticket, and the next load has a new one.
export fn Page.redirected(edit self, ticket: Ticket, url: [u8]) -> List<Instruction> {
  // **No stale page.**
  claim if not (old self).is_at(ticket, :loading) {
    result.is_empty() and identical(self, old self)
  }

  claim if (old self).is_at(ticket, :loading) { not @is_open(ticket) }
  claim commits(result).is_empty() and @has_no_new_question(old self)

  // **No old future.** It's the same navigation as before, to another address.
  claim if (old @requests).at_stage(ticket, :loading) is some(load) {
    @has_started(old self, Request { ..load, url }, result)
      and loaded_frames(result) == [load.frame]
  }

  // **No lost place.**
  claim @has_page_of(old self)

  // **No overruling.**
  claim if not (old self).is_users_ticket(ticket) { @keeps_users_tickets(old self) }

  request = @requests.at_stage(ticket, :loading) else return []

  var out = List<Instruction>()
  @requests.finish(ticket)
  @load(Request { ..request, url }, edit out)
  out
}

// A load has a document to show. Hold it until it's committed or aborted.
export fn Page.response_arrived(edit self, ticket: Ticket) -> List<Instruction> {
  claim @has_noted(old self, ticket, false, result)

  @receive(ticket, is_error_page: false)
}

// Like `response_arrived`, for an error page that stands in for the document. While it's showing,
// any other visit of its frame has to be loaded, even at a fragment.
export fn Page.error_page_arrived(edit self, ticket: Ticket) -> List<Instruction> {
  claim @has_noted(old self, ticket, true, result)

  @receive(ticket, is_error_page: true)
}

// A load ended with nothing to show, as after a network error, a 204 or a download. Report a held
// response that's lost in the same way.
export fn Page.load_failed(edit self, ticket: Ticket) -> List<Instruction> {
  // **No stale page.**
  claim if not (old self).is_open(ticket) or (old self).is_at(ticket, :asking) {
    result.is_empty() and identical(self, old self)
  }

  // The ticket ends, with the rest of its navigation, and no other does.
  claim if (old @requests.open).get(ticket) is some(failed) and failed.stage is not :asking {
    every other, request in old @requests.open {
      @is_open(other)
        == (request.frame != failed.frame
          and not (failed.purpose is :traversal(_) and request.purpose is :traversal(_)))
    }
  }

  claim @requests.issued == old @requests.issued

  // **No lost place.**
  claim @has_page_of(old self)
  claim only_aborts(result)

  // **No overruling.**
  claim if not (old self).is_users_ticket(ticket) { @keeps_users_tickets(old self) }

  request = @requests.open.get(ticket) else return []
  if request.stage is :asking { return [] }

  var out = List<Instruction>()
  if request.stage is :held {
    @requests.abort_where(other => other.response == ticket, edit out)
  }

  @requests.finish(ticket)
  if request.purpose is :traversal(_) { @abort_traversal(edit out) }
  out
}
