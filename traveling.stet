// The steps of going back or forward, which the code calls a traversal.

part of navhistory

fn Page.go_by(edit self, delta: Int, is_unprompted: Bool) -> List<Instruction> fails Problem {
  claim fails
    == (not (old self).reaches(delta) or (is_unprompted and (old self).go_overrules(delta)))
  claim if fails { identical(self, old self) }
  claim if is_unprompted { @keeps_users_tickets(old self) }
  claim if is_unprompted or delta < 0 { @sets_no_trap(old self) }
  claim if succeeds and delta == 0 { result.is_empty() and identical(self, old self) }
  claim if succeeds { commits(result).is_empty() }
  claim if @is_traversing() { @has_history_of(old self) }
  claim if succeeds { @keeps_wishes(old self, result) }

  // **No needless reload.**
  spec target = (old self).entry_after(delta)
  claim if succeeds { (old self).needs_all_loads(result, target) }

  // **No overruling**, and **No lost work.** It belongs to whoever began it, and no earlier yes
  // counts.
  spec begun = Navigation { purpose: :traversal(target), is_unprompted }
  claim @travels_only_for(old self, begun)

  // **No lost work**, and **Back means back.**
  claim if succeeds and delta != 0 {
    @has_departed(old self, (old self).return_to(main_frame, target, begun), result)
  }

  // **No stale page.**
  claim if succeeds and delta != 0 {
    every ticket, request in old @requests.open {
      request.purpose is :first_document or not @is_open(ticket)
    }
  }

  from = @history.index_of(@heading())
  if not -from <= delta < @length() - from { fail :no_such_entry }
  if delta == 0 { return [] }
  if is_unprompted {
    if delta > 0 { fail :overrules_user }
    @check_does_not_overrule(_ => true)
  }

  var out = List<Instruction>()
  @requests.abort_where(request => request.purpose is not :first_document, edit out)
  entry = @history.entries.at(from + delta)
  navigation = Navigation { purpose: :traversal(entry), is_unprompted }
  leaving = traversal.plan(@history, @frames, entry).leaving
  spec cleared = self
  @depart(@return_to(main_frame, entry, navigation), leaving, edit out)
  proof sets_out_from_either(old self, cleared, self, entry, begun, out)
  out
}

// Starts the loads that a traversal lacks. Once all their responses are held, it finishes, unless
// it has to ask first.
fn Page.advance_traversal(
  edit self,
  entry: Size,
  navigation: Navigation,
  edit out: List<Instruction>,
) {
  proved require @can_travel_to(entry) and navigation.purpose == :traversal(entry)
  proved require every _, request in @requests.open {
    if request.purpose is :traversal(_) { request.is_unprompted == navigation.is_unprompted }
  }

  claim @travels_only_for(old self, navigation)
  claim @accounts_for_commits(old self, old out, out) and @frames.is_part_of(old @frames)
  claim if not (old self).is_waiting_to_traverse() {
    @has_advanced(old self, entry, navigation, out)
  }

  claim @history.position == entry or @keeps_users_tickets(old self)
  claim if entry <= old @history.position { @sets_no_trap(old self) }
  claim @keeps_wishes(old self, out)
  claim if commits(old out).is_empty() {
    every id, _ in old @frames.by_id {
      (old self).keeps_work_in(id, navigation.consent.value, commits(out))
    }
  }

  claim if navigation.consent.is_late or not (old self).is_traversing() {
    @has_no_new_question(old self)
  }

  claim if not (old self).is_traversing() {
    commits(out) == commits(old out) and @frames.keeps_documents(old @frames, none)
  }

  claim if not (old self).is_traversing() and @is_traversing() { @has_history_of(old self) }
  claim if (old self).is_waiting_to_traverse() { identical(self, old self) and out == old out }
  claim if (old self).needs_all_loads(old out, entry) { (old self).needs_all_loads(out, entry) }

  held = @requests.held_traversal() else return

  // The plan is made afresh, since frames may have come, gone or loaded since the traversal began.
  plan = traversal.plan(@history, @frames, entry)
  missing = plan.leaving.filter(frame => not held.has(frame))
  prove every id, _ in @frames.by_id { held.has(id) == @is_in_traversal(id) }
  if not missing.is_empty() {
    prove @has_to_leave(missing[0], entry) and not @is_in_traversal(missing[0])
    return @load_each(missing, entry, navigation, edit out)
  }

  frames = navigation.consent.still_to_ask(@frames, plan.leaving)
  spec whole = @return_to(main_frame, entry, navigation)
  prove every id in frames { @lacks_yes(whole, navigation.consent.value, id) }
  prove every id, _ in @frames.by_id {
    frames.has(id) or not @lacks_yes(whole, navigation.consent.value, id)
  }

  if frames.is_empty() {
    @arrive(entry, plan, held, edit out)
  } else {
    prove @frames.has(frames[0]) and @lacks_yes(whole, navigation.consent.value, frames[0])
    @ask_late(@return_to(main_frame, entry, navigation), frames, edit out)
    prove @has_asked_late(old self, whole, navigation.consent.value, out)
  }
}

// Finishes a traversal, once a response is held for each frame that's leaving.
fn Page.arrive(
  edit self,
  entry: Size,
  plan: Plan,
  held: Map<FrameId, Ticket>,
  edit out: List<Instruction>,
) {
  proved require @can_travel_to(entry) and traversal.is_right(plan, @history, @frames, entry)
  proved require every frame in plan.leaving {
    held.has(frame)
      and @requests.open.get(held[frame]) is some(request)
      and request.frame == frame
      and request.purpose is :traversal(_)
      and request.stage is :held
  }

  claim @has_arrived(old self, entry, out) and (old self).has_responses_shown(entry, out)
  claim @accounts_for_commits(old self, old out, out) and @frames.is_part_of(old @frames)
  claim @keeps_wishes(old self, out)
    and @has_only_started(old self, Navigation { purpose: :first_document })
  claim loaded_frames(out) == loaded_frames(old out) + plan.refilling
  claim every to in commits(out) { commits(old out).has(to) or plan.leaving.has(to.frame) }
  claim if plan.leaving.is_empty() {
    commits(out) == commits(old out) and @frames.keeps_documents(old @frames, none)
  }

  spec before = self
  prove every ticket, request in @requests.open {
    if is_traversal_load(request) and @has_to_leave(request.frame, entry) {
      plan.leaving.has(request.frame) and held[request.frame] == ticket
    }
  }

  @make_current(entry, plan.leaving, edit out)
  prove every id, _ in @frames.by_id { @current_visit(id) == before.visit_in(id, entry) }
  prove every frame in plan.leaving {
    @can_commit_in_traversal(held[frame], frame)
      and @requests.open[held[frame]] == before.requests.open[held[frame]]
      and not plan.moving.has(frame)
  }

  prove every frame in plan.refilling {
    @frames.has(frame)
      and not @has_document(frame)
      and not plan.leaving.has(frame)
      and not plan.moving.has(frame)
  }

  @change_each_address(plan.moving, edit out)
  prove every frame in plan.moving { tells_to_move(out, frame, before.visit_in(frame, entry)) }
  prove every frame in plan.leaving { @current_visit(frame) == before.visit_in(frame, entry) }
  @commit_each(plan.leaving, held, edit out)
  prove every frame in plan.leaving {
    tells_to_show(
      out,
      held[frame],
      before.requests.open[held[frame]],
      before.visit_in(frame, entry),
    )
  }

  prove every frame in plan.refilling { before.frames.has(frame) and @frames.has(frame) }
  prove every frame in plan.refilling {
    @return_to(frame, entry, Navigation { purpose: :first_document })
      == before.return_to(frame, entry, Navigation { purpose: :first_document })
  }

  prove @accounts_for_commits(old self, old out, out)
  prove @requests.follows(old @requests)
  prove @keeps_wishes(old self, out)

  // Usually there are none, which saves allocating their consent.
  if not plan.refilling.is_empty() {
    @load_each(plan.refilling, entry, Navigation { purpose: :first_document }, edit out)
  }

  prove every frame in plan.leaving {
    tells_to_show(
      out,
      held[frame],
      before.requests.open[held[frame]],
      before.visit_in(frame, entry),
    )
  }
}

// Loads what each of these frames shows in `entry`.
fn Page.load_each(
  edit self,
  frames: [FrameId],
  entry: Size,
  navigation: Navigation,
  edit out: List<Instruction>,
) {
  proved require navigation.purpose is :traversal(_) | :first_document
  proved require every frame in frames {
    @frames.has(frame) and @can_start(@return_to(frame, entry, navigation))
  }

  claim commits(out) == commits(old out) and loaded_frames(out) == loaded_frames(old out) + frames
  claim (old out).is_prefix_of(out)
  claim every frame in frames {
    @is_loading(out, (old self).return_to(frame, entry, navigation))
  }

  claim @has_page_of(old self) and @has_only_started(old self, navigation)
  claim every ticket, other in old @requests.open {
    frames.has(other.frame) or @requests.open.get(ticket) == other
  }

  for done, frame in frames {
    invariant commits(out) == commits(old out)
      and loaded_frames(out) == loaded_frames(old out) + frames[..done]
    invariant (old out).is_prefix_of(out)
    invariant every earlier in frames[..done] {
      @is_loading(out, (old self).return_to(earlier, entry, navigation))
    }

    invariant @has_page_of(old self)
      and @has_only_started(old self, navigation)
      and @requests.follows(old @requests)
    invariant every ticket, other in old @requests.open {
      frames.has(other.frame) or @requests.open.get(ticket) == other
    }

    @load(@return_to(frame, entry, navigation), edit out)
  }
}

// Has each of these frames show its current visit, in the document that it already has.
fn Page.change_each_address(edit self, frames: [FrameId], edit out: List<Instruction>) {
  proved require has_no_repeats(frames)
  proved require every frame in frames { @frames.has(frame) and not @shows_error_page(frame) }

  claim commits(out) == commits(old out) and loaded_frames(out) == loaded_frames(old out)
  claim every frame in frames { tells_to_move(out, frame, (old self).current_visit(frame)) }
  claim @keeps_visits(old self, frames)
  claim identical(@frames, old @frames) and identical(@requests, old @requests)

  for done, frame in frames {
    invariant every earlier in frames[..done] {
      tells_to_move(out, earlier, (old self).current_visit(earlier))
    }

    invariant @keeps_visits(old self, frames[..done])
    invariant commits(out) == commits(old out) and loaded_frames(out) == loaded_frames(old out)

    @change_address(frame, edit out)
    @restore_scroll(frame, edit out)
  }
}

// Commits the response that's held for each of these frames.
fn Page.commit_each(
  edit self,
  frames: [FrameId],
  held: Map<FrameId, Ticket>,
  edit out: List<Instruction>,
) {
  proved require has_no_repeats(frames)
  proved require every frame in frames {
    held.has(frame) and @can_commit_in_traversal(held[frame], frame)
  }

  claim loaded_frames(out) == loaded_frames(old out) and @has_only_committed(old self, frames)
  claim every to in commits(out) {
    commits(old out).has(to) or (frames.has(to.frame) and @has_committed(old self, to))
  }

  claim every frame in frames {
    any to in commits(out) { to.frame == frame }
  }

  claim (old out).is_prefix_of(out)
  claim @keeps_visits(old self, frames)
  claim every frame in frames {
    tells_to_show(
      out,
      held[frame],
      (old @requests.open)[held[frame]],
      (old self).current_visit(frame),
    )
  }

  claim if frames.is_empty() { out == old out }

  for done, frame in frames {
    invariant every index in done..frames.size {
      @can_commit_in_traversal(held[frames[index]], frames[index])
    }

    invariant loaded_frames(out) == loaded_frames(old out) and @has_only_committed(old self, frames)
    invariant every to in commits(out) {
      commits(old out).has(to) or (frames[..done].has(to.frame) and @has_committed(old self, to))
    }

    invariant every earlier in frames[..done] {
      any to in commits(out) { to.frame == earlier }
    }

    invariant (old out).is_prefix_of(out) and @keeps_visits(old self, frames[..done])
    invariant every earlier in frames[..done] {
      tells_to_show(
        out,
        held[earlier],
        (old @requests.open)[held[earlier]],
        (old self).current_visit(earlier),
      )
    }

    invariant if done == 0 { out == old out }

    @commit(held[frame], edit out)
  }
}

// Makes `entry` the current one, once the frames that aren't in it have ended.
fn Page.make_current(edit self, entry: Size, leaving: [FrameId], edit out: List<Instruction>) {
  spec before = old self
  proved require @history.entries.has(entry) and @are_leaving(leaving, entry)

  claim commits(out) == commits(old out) and loaded_frames(out) == loaded_frames(old out)
  claim @history.position == entry
    and @history.has_entries_of(before.history)
    and @history.keeps_tracks(before.history, none)
  claim @keeps_reached(before, entry)
  claim @history.has_hops_of(before.history) and every id: FrameId { not @used.has(id) }
  claim every id in leaving { @frames.holds_nothing(id) }

  for done, frame in leaving {
    invariant commits(out) == commits(old out)
    invariant @has_history_of(before) and @keeps_reached(before, entry)
    invariant every id in leaving[..done] { @frames.holds_nothing(id) }

    prove every id, _ in @frames.by_id {
      if id != frame and @frames.is_within(id, frame) {
        not traversal.is_reached(before.history, before.frames, id, entry)
      }
    } by {
      traversal.below_is_not_reached(before.history, before.frames, @frames, id, frame, entry)
    }

    spec earlier = self
    @end_inner_frames(frame, edit out)

    // The prover finds this by itself, but only by its longer search.
    proof remains_add_up(before, earlier, self)
  }

  prove every id, _ in @frames.by_id {
    traversal.is_reached(before.history, before.frames, id, entry)
  } by {
    traversal.rest_is_reached(before.history, before.frames, @frames, id, entry)
  }

  @used = Set()
  @history.go_to(entry)
  proof stay_recorded(@frames, before.history, @history, none)
}
